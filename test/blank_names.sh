#!/bin/sh
# Opens a book that was saved before the blank Braille character counted as a space, with
# built_server.py's keeper. Its names have to stay, through an edit too.
PROGRAM="$(realpath "$PROGRAM")"
cd "$(dirname "$0")" || exit
exec python3 -B - <<'END'
import tempfile, zipfile
import built_server

STANDINGS = {"Jade": "approved", "Jade\u2800": "refused", "\u2800": "untested"}
MATERIALS = ["Ash", "Ash\u2800", "\u2800"]

with tempfile.TemporaryDirectory() as data:
    zipfile.ZipFile("book_with_blank_names.zip").extractall(data)
    with built_server.as_keeper(DATA=data) as server:
        call = server.call
        for listing in call("register/list"):
            was = call("recipes/to_edit", id=listing["id"])
            call("recipes/update", id=listing["id"], change={"was": was, "now": was | {"notes": "Sieve it."}})
        assert {listing["name"]: listing["standing"] for listing in call("register/list")} == STANDINGS

        for material in call("materials/list"):
            was = {"name": material["name"], "is_retired": False}
            call("materials/update", id=material["id"], change={"was": was, "now": was | {"is_retired": True}})
        assert [material["name"] for material in call("materials/list") if material["is_retired"]] == MATERIALS
END
