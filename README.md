# Row Count Estimator
A UDP server that estimates how many rows a query will produce. PROTOCOL.md describes its datagrams.

    stet build
    tmp/main --listen 127.0.0.1:7411 --tables FOLDER
