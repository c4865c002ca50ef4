<!doctype html>
<html lang="en">
<head>
  <meta charset="utf-8">
  <meta name="viewport" content="width=device-width, initial-scale=1">
  <title>Date Line Meeting Table</title>
  <meta name="description" content="Plan recurring meetings across offices, and catch wrong weekdays and seasonal clock shifts.">
  <link rel="icon" href="/icon.svg">
  %SCRIPTS%
  %STYLES%
</head>
<body></body>
</html>
