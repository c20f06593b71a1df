 bbBo1DboltÀ‹P