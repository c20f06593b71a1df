 bbBs2Bo1À‹P