# Typhoon wind swath map

A terminal map that turns a storm's track into estimated peak winds along power lines.

    stet build -o tmp/swath
    tmp/swath sample/track.csv sample/profile.csv sample/poles.csv
