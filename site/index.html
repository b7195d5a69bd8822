<!doctype html>
<html lang="en">
<head>
  <meta charset="utf-8">
  <meta name="viewport" content="width=device-width, initial-scale=1">
  <title>The Field Picks a Winner</title>
  <meta name="description" content="Plant four wheats over hidden soil, and see why a variety trial needs so many little plots.">
  <link rel="icon" href="/stalk.svg">
  %SCRIPTS%
  %STYLES%
</head>
<body></body>
</html>
