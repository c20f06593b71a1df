 bbDboltELeedsÀ‹P dbDboltELeedsÀˆ#bDboltDHullÀ‹P