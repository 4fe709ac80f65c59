<!doctype html>
<html lang="en">
<head>
  <meta charset="utf-8">
  <meta name="viewport" content="width=device-width, initial-scale=1">
  <title>Cat on the Vacuum</title>
  <meta name="description" content="A robot vacuum plays the notes it rolls over, and its cat puts them back somewhere else.">
  <meta name="theme-color" content="#171329">
  <link rel="icon" href="/icon.svg">
  %SCRIPTS%
  %STYLES%
</head>
<body></body>
</html>
