<!doctype html>
<html lang="en">
<head>
  <meta charset="utf-8">
  <meta name="viewport" content="width=device-width, initial-scale=1">
  <title>Sticks Across the Room</title>
  <meta name="description" content="A game of deduction. Divide villagers between two rooms, hear how many split debt sticks span the doorway, and work out who has dealings with whom.">
  <link rel="icon" href="/icon.svg">
  %SCRIPTS%
  %STYLES%
</head>
<body></body>
</html>
