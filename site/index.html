<!doctype html>
<html lang="en">
<head>
  <meta charset="utf-8">
  <meta name="viewport" content="width=device-width, initial-scale=1">
  <title>Reading the Snow Crust</title>
  <meta name="description" content="A number-placing puzzle whose clues are medians. Find the thin snow, so that the reindeer can eat.">
  <meta name="theme-color" content="#0a1230">
  <link rel="icon" href="/icon.svg">
  %SCRIPTS%
  %STYLES%
</head>
<body></body>
</html>
