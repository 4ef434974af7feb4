# Permit Route Editor
A full-screen editor of road segments, bridges and permits.

    stet build
    tmp/main examples/network.json
