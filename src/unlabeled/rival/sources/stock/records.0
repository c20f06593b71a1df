 bbCnutAAÀ‹P bbDboltABÀ‹P