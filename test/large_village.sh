#!/bin/sh
# Fills the built server with more than a village would: 500 approved glazes of 20 materials each,
# with 50 batches of every material. Each has 4 buckets, and there are 500 loads of 40 and one of
# them all. One more batch then has to end every glaze's approval, and no bucket's. Then
# nearly every batch is marked as mistyped.
PYTHONPATH="$(dirname "$0")" exec python3 -B - <<'END'
import time, urllib.error
import built_server


def add_material(name):
    batch = {"analysis": {"silica": 50, "lime": 10}}
    id = call("materials/add", name=name, batch=batch)
    for seen in range(1, 50):
        call("materials/add_batch", id=id, seen=seen, batch=batch)
    return id


def add_approved_glaze(name, materials):
    ingredients = [{"material_id": id, "grams": 100000} for id in materials]
    id = call("recipes/add", written={"name": name, "ingredients": ingredients})
    call("firings/hand_in", id=id, seen=call("glazes/one", id=id)["mix"])
    judgment = {"has_passed": True, "fired_on": call("firings/today"), "note": ""}
    call("firings/judge", id=id, seen=call("glazes/one", id=id)["tile"], judgment=judgment)
    for batch_number in [50, 50, 25, 1]:
        call("buckets/record", id=id, lines=[line | {"batch_number": batch_number} for line in ingredients])
    return id


def timed(route, **arguments):
    started = time.monotonic()
    answer = call(route, **arguments)
    print(f"{route} took {time.monotonic() - started:.2f} s.")
    return answer


def standings():
    return [listing["standing"] for listing in call("register/list")]


with built_server.as_keeper() as server:
    call = server.call
    materials = [add_material(f"Material {number}") for number in range(20)]
    glazes = [add_approved_glaze(f"Glaze {number}", materials) for number in range(500)]
    assert standings() == ["approved"] * 500

    call("materials/add_batch", id=materials[0], seen=50, batch={"analysis": {"silica": 50, "lime": 30.01}})
    started = time.monotonic()
    assert standings() == ["needs_retest"] * 500
    print(f"The register took {time.monotonic() - started:.2f} s.")

    buckets = list(range(1, 2001))
    listed = [bucket for listing in call("register/list") for bucket in listing["buckets"]]
    assert listed == [{"number": number, "standing": "approved"} for number in buckets]
    assert len(timed("forecasts/of_tolerance", tolerance={"lime": 2})["glazes"]) == 500
    for first in range(500):
        call("loads/record", numbers=buckets[first : first + 40])
    assert len(timed("loads/look_up", numbers=buckets)) == 2000
    assert timed("loads/record", numbers=buckets[::-1] + buckets) == 501
    assert [load["number"] for load in timed("loads/list")] == list(range(501, 0, -1))
    assert timed("buckets/of_glaze", id=glazes[9])[0]["loads"] == list(range(1, 41)) + [501]

    trails = timed("batches/trails", material_id=materials[0])
    assert {trail["batch_number"]: trail["not_empty"] for trail in trails if trail["buckets"]} == {1: 500, 25: 500, 50: 1000}
    assert [bucket["number"] for bucket in trails[0]["buckets"]] == buckets[3::4]
    assert len(trails) == 51 and trails[0]["loads"] == list(range(1, 502))

    unknown = list(range(2001, 4001))
    try:
        call("loads/record", numbers=buckets + unknown)
        raise AssertionError("A load of unknown buckets was saved.")
    except urllib.error.HTTPError as refusal:
        assert ", ".join(map(str, unknown)) in refusal.read().decode()

    # The tiles and half of the buckets are of batch 50, and every earlier one is marked.
    for id in materials:
        for batch_number in range(1, 50):
            call("materials/set_mistyped", id=id, batch_number=batch_number, is_mistyped=True)
    assert timed("materials/mistyped", id=materials[0]) == list(range(1, 50))
    listed = [bucket for listing in timed("register/list") for bucket in listing["buckets"]]
    assert [bucket["standing"] for bucket in listed] == ["approved", "approved", "needs_retest", "needs_retest"] * 500
    assert len(timed("forecasts/of_tolerance", tolerance={"lime": 2})["glazes"]) == 500
    assert len(timed("glazes/mine")) == 500
    assert len(timed("batches/trails", material_id=materials[0])) == 51
    assert timed("loads/record", numbers=buckets[0::4] + buckets[1::4]) == 502

    timed("materials/set_mistyped", id=materials[0], batch_number=50, is_mistyped=True)
    assert {label["standing"] for label in timed("loads/look_up", numbers=buckets)} == {"needs_retest"}
    assert timed("forecasts/of_tolerance", tolerance={"lime": 2}) == {"glazes": [], "buckets": []}
END
