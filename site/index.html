<!doctype html>
<html lang="en">
<head>
  <meta charset="utf-8">
  <meta name="viewport" content="width=device-width, initial-scale=1">
  <title>Droplet Dance Editor</title>
  <meta name="description" content="Choreograph droplets on an electrode grid, with exact mixtures and warnings of accidental contact.">
  <link rel="icon" href="/icon.svg">
  %SCRIPTS%
  %STYLES%
</head>
<body></body>
</html>
