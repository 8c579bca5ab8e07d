# Solar Panel Survey Coverage

An HTTP store of drone pictures that works out which solar panels each one fully shows, and plans repeat flights over those that were missed.

    stet build
    tmp/main    # serves http://127.0.0.1:8080, and saves its data in data/
