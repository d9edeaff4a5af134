<!doctype html>
<html lang="en">
<head>
  <meta charset="utf-8">
  <meta name="viewport" content="width=device-width, initial-scale=1">
  <title>Searching for an Arrival</title>
  <meta name="description" content="Search invented Mauritian immigration registers for relatives who may have traveled together.">
  %SCRIPTS%
  %STYLES%
</head>
<body></body>
</html>
