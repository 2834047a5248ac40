<!doctype html>
<html lang="en">
<head>
  <meta charset="utf-8">
  <meta name="viewport" content="width=device-width, initial-scale=1">
  <meta name="description" content="Fit long-necked and spiky commuters into one train car, as they get on and off along the line.">
  <link rel="icon" href="data:image/svg+xml,%3Csvg xmlns='http://www.w3.org/2000/svg' viewBox='0 0 16 16'%3E%3Ctext y='14' font-size='14'%3E🦕%3C/text%3E%3C/svg%3E">
  <title>The Dinosaur Commute</title>
  %SCRIPTS%
  %STYLES%
</head>
<body></body>
</html>
