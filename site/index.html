<!doctype html>
<html lang="en">
<head>
  <meta charset="utf-8">
  <meta name="viewport" content="width=device-width, initial-scale=1">
  <meta name="description" content="Balance a small car across the jets of a burst water main, and park it on the roof.">
  <link rel="icon" href="/icon.svg">
  <title>Parked on a Fountain</title>
  %SCRIPTS%
  %STYLES%
</head>
<body></body>
</html>
