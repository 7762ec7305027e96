.unread { margin-bottom: 1.5rem }
