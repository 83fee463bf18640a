# liftdust

Removes dust and scratches from huge film scans a few rows at a time, using the scanner's infrared
channel to tell dirt from detail.
