# handshake
A handshake join, which pairs each ball touch with the player positions that are close to it in time and on the pitch.
