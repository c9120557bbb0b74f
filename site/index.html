<!doctype html>
<html lang="en" class="dark">
<head>
  <meta charset="utf-8">
  <meta name="viewport" content="width=device-width, initial-scale=1">
  <title>Match My Rooftop Shot</title>
  <meta name="description" content="Trade trick basketball shots across a skyline. Your rival has to hit the same surfaces, in the same order, from another roof.">
  <meta name="theme-color" content="#130e24">
  <link rel="icon" href="./ball.svg">
  %SCRIPTS%
  %STYLES%
</head>
<body></body>
</html>
