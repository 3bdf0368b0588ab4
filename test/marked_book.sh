#!/bin/sh
# Opens a book that was saved by the first release with marks, with built_server.py's keeper and the
# potters Lan and Minh. Lan's Jade passed, and has buckets 1 and 3 of the ash's batch 1, which went
# into load 1, and bucket 2 of batch 2. Batch 3 came, and batch 2 was marked. Lan then marked bucket
# 3 empty, handed in tile 2, and renamed Jade to Pine.
PROGRAM="$(realpath "$PROGRAM")"
cd "$(dirname "$0")" || exit
exec python3 -B - <<'END'
import tempfile, zipfile
import built_server

with tempfile.TemporaryDirectory() as data:
    zipfile.ZipFile("book_with_a_mark.zip").extractall(data)
    with built_server.as_keeper(DATA=data) as server:
        lan, minh = server.as_potter("lan"), server.as_potter("minh")
        [pine] = lan.call("glazes/mine")
        assert (pine["written"]["name"], pine["standing"], pine["tile"]["number"]) == ("Pine", "approved", 2)
        buckets = lan.call("buckets/of_glaze", id=pine["id"])
        assert [(bucket["number"], bucket["standing"], bucket["is_empty"]) for bucket in buckets] == [
            (3, "approved", True),
            (2, "needs_retest", False),
            (1, "approved", False),
        ]

        ash = pine["mix"][0]["material_id"]
        assert minh.call("materials/mistyped", id=ash) == [2] and pine["mistyped"] == [[ash, 2]]
        [load] = minh.call("loads/list")
        assert load["lines"] == [{"bucket": 1, "glaze_name": "Jade"}, {"bucket": 3, "glaze_name": "Jade"}]

        lines = [{key: portion[key] for key in ["material_id", "grams", "batch_number"]} for portion in pine["mix"]]
        assert lan.call("buckets/record", id=pine["id"], lines=lines) == 4
        refusal = built_server.refusal_of(lambda: minh.call("recipes/add", written=pine["written"] | {"name": "Jade"}))
        assert refusal == (400, "That name has been used before. Choose another."), refusal
END
