<!doctype html>
<html lang="en">
<head>
  <meta charset="utf-8">
  <meta name="viewport" content="width=device-width, initial-scale=1">
  <title>Pilot Balloon Wind Run</title>
  <meta name="description" content="Track a pilot balloon through a theodolite, and get the wind at each height as you go.">
  <meta name="theme-color" content="#0c1329">
  <link rel="icon" href="icon.svg">
  %SCRIPTS%
  %STYLES%
</head>
<body></body>
</html>
