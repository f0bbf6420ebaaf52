# Old Sky Plate Finder

A TCP server that finds which glass plates in an archive covered a moving star.

    stet build
    tmp/main --listen 127.0.0.1:7070 --catalog plates.json
