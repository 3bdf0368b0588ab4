#!/bin/sh
# Fills the built server with more than a village would: 500 approved glazes of 20 materials each,
# with 50 batches of every material. One more batch then has to end every approval.
PYTHONPATH="$(dirname "$0")" exec python3 -B - <<'END'
import time
import built_server


def add_material(name):
    batch = {"analysis": {"silica": 50, "lime": 10}}
    id = call("materials/add", name=name, batch=batch)
    for seen in range(1, 50):
        call("materials/add_batch", id=id, seen=seen, batch=batch)
    return id


def add_approved_glaze(name, materials):
    ingredients = [{"material_id": id, "grams": 100000} for id in materials]
    id = call("recipes/add", written={"name": name, "ingredients": ingredients})
    call("firings/hand_in", id=id, seen=call("glazes/one", id=id)["mix"])
    judgment = {"has_passed": True, "fired_on": call("firings/today"), "note": ""}
    call("firings/judge", id=id, seen=call("glazes/one", id=id)["tile"], judgment=judgment)


def standings():
    return [listing["standing"] for listing in call("register/list")]


with built_server.as_keeper() as server:
    call = server.call
    materials = [add_material(f"Material {number}") for number in range(20)]
    for number in range(500):
        add_approved_glaze(f"Glaze {number}", materials)
    assert standings() == ["approved"] * 500

    call("materials/add_batch", id=materials[0], seen=50, batch={"analysis": {"silica": 50, "lime": 30.01}})
    started = time.monotonic()
    assert standings() == ["needs_retest"] * 500
    print(f"The register took {time.monotonic() - started:.2f} s.")
END
