<!doctype html>
<html lang="en">
<head>
  <meta charset="utf-8">
  <meta name="viewport" content="width=device-width, initial-scale=1">
  <meta name="description" content="A game in which you hire out sheep to insomniacs, and no sheep jumps until she has seen enough others go first.">
  <link rel="icon" href="/icon.svg">
  <title>Sheep for the Sleepless</title>
  %SCRIPTS%
  %STYLES%
</head>
<body></body>
</html>
