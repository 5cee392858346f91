<!doctype html>
<html lang="en" class="dark">
<head>
  <meta charset="utf-8">
  <meta name="viewport" content="width=device-width, initial-scale=1">
  <title>One Sign, Five Decades</title>
  <meta name="description" content="A word puzzle. Spell a word on a nursery wall, and keep it a word through five decades of accidents.">
  <link rel="icon" href="/icon.svg">
  %SCRIPTS%
  %STYLES%
</head>
<body></body>
</html>
