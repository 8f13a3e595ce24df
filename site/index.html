<!doctype html>
<html lang="en">
<head>
  <meta charset="utf-8">
  <meta name="viewport" content="width=device-width, initial-scale=1">
  <title>Holiday Mail Sort Scheme</title>
  <meta name="description" content="Follow every postal code from the sorting tables to a truck, and find the ranges that deserve a direct bin.">
  <link rel="icon" href="/icon.svg">
  %SCRIPTS%
  %STYLES%
</head>
<body></body>
</html>
