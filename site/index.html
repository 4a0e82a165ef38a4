<!doctype html>
<html lang="en">
<head>
  <meta charset="utf-8">
  <meta name="viewport" content="width=device-width, initial-scale=1">
  <title>Mailed to Yesterday</title>
  <meta name="description" content="Slide a parcel into a chute that returns it two seconds earlier, and arrange the collision with itself that sends it there.">
  <link rel="icon" href="/icon.svg">
  %SCRIPTS%
  %STYLES%
</head>
<body></body>
</html>
