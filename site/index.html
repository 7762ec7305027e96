<!doctype html>
<html lang="en">
<head>
  <meta charset="utf-8">
  <meta name="viewport" content="width=device-width, initial-scale=1">
  <title>Two by Two</title>
  <meta name="description" content="A task board that chooses each day's programming pairs.">
  %SCRIPTS%
  %STYLES%
</head>
<body></body>
</html>
