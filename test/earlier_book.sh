#!/bin/sh
# Opens a book that was saved by the release before buckets, with built_server.py's keeper. Jade,
# Slip, Runny and Moss passed. Runny then failed, Moss was withdrawn, and new ash moved Jade.
PROGRAM="$(realpath "$PROGRAM")"
cd "$(dirname "$0")" || exit
exec python3 -B - <<'END'
import tempfile, zipfile
import built_server

with tempfile.TemporaryDirectory() as data:
    zipfile.ZipFile("book_before_buckets.zip").extractall(data)
    with built_server.as_keeper(DATA=data) as server:
        call = server.call
        listings = {listing["name"]: listing for listing in call("register/list")}
        assert {name: listing["standing"] for name, listing in listings.items()} == {
            "Jade": "needs_retest",
            "Slip": "approved",
            "Honey": "untested",
            "Runny": "refused",
            "Moss": "refused",
        }
        assert all(listing["buckets"] == [] for listing in listings.values())
        assert call("loads/list") == []

        jade = listings["Jade"]["id"]
        lines = [line | {"batch_number": 1} for line in call("recipes/to_edit", id=jade)["ingredients"]]
        assert call("buckets/record", id=jade, lines=lines) == 1
        assert call("loads/record", numbers=[1]) == 1
END
