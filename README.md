# timecode

A Stet package that verifies an authenticator app's time-based codes.
