 bbBs1Bo1À‹P