{"people":[{"id":1,"name":"Ada","hours":{"from":540,"to":1020},"weekdays":[1,2,3,4,5],"absences":[],"has_left":false},{"id":2,"name":"Ben","hours":{"from":540,"to":1020},"weekdays":[1,2,3,4,5],"absences":[],"has_left":false},{"id":3,"name":"Cy","hours":{"from":540,"to":1020},"weekdays":[1,2,3,4,5],"absences":[],"has_left":false},{"id":4,"name":"Di","hours":{"from":540,"to":1020},"weekdays":[1,2,3,4,5],"absences":[],"has_left":false}],"parts":[{"id":1,"name":"Billing"},{"id":2,"name":"Search"},{"id":3,"name":"Emails"}],"cards":[{"id":1,"title":"Refunds","parts":[1],"stage":"review","other_builders":[],"named_builders":[1,2],"is_removed":true},{"id":2,"title":"Filters","parts":[2],"stage":"building","other_builders":[2],"named_builders":[],"asked_reviewer":1,"is_removed":false},{"id":4,"title":"Money back","parts":[1,3],"stage":"ready","other_builders":[],"named_builders":[1,2],"is_removed":false}],"sessions":[{"date":"2027-03-01","plan":{"seats":[{"person":3,"card":2},{"person":4,"card":2},{"person":1,"card":4},{"person":2,"card":4}]},"started":[1,2],"before_merges":{"seats":[{"person":1,"card":1},{"person":2,"card":1},{"person":3,"card":2},{"person":4,"card":2}]}}],"head_starts":[],"settings":{"half_life":60,"days_to_know":3,"least_shared_hours":3},"is_sample":false,"replacements":0,"retired_id":0}