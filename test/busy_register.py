#!/usr/bin/env python3
# Gives the built server years of history, and checks that every screen still loads quickly, also
# once most grids are thrown away. Then gives it hundreds of doubts, and weighs what the Doubts
# screen downloads. Last, it puts a huge ring right.
import string
from built_server import served

MOST_BYTES = 2_000_000
OUTINGS, BYSTANDERS, RING = 3_000, 1_900, 1_900
SLOT = {"box": "A", "number": 1}


# One grid stays out while the calibration grid goes out and back thousands of times. Then many more
# come out, and so does that one again.
def fill(maren):
    maren.call("boxes/add", code="A", kind="cryo_4", lid={"name": "Standards", "location": ""})
    resident, standard = maren.register(None), maren.register(SLOT)
    for _ in range(OUTINGS):
        card = maren.call("boxes/open", code="A")["contents"][0]
        maren.call("moves/take_out", seen=card["sighting"])
        card = maren.call("moves/grids_out")[-1]
        maren.call("moves/put_back", seen=card["sighting"], slot=SLOT)

    for _ in range(BYSTANDERS):
        maren.register(None)
    maren.call("moves/take_out", seen=maren.call("grids/one", number=standard)["card"]["sighting"])
    return resident, standard


# The busy grid is a companion in one doubt and the suspect in the other.
def check_doubts(maren, resident, standard):
    for grid, other, spells in [(resident, standard, [OUTINGS + 2]), (standard, resident, [1, 1])]:
        doubt = maren.quickly("doubts/raise", grid=grid, reason="Odd.")
        companions = maren.quickly("evidence/of_doubt", number=doubt, back=0)["companions"]
        assert len(companions) == BYSTANDERS + 1
        [lanes] = [it["lanes"] for it in companions if it["card"]["number"] == other]
        assert [len(lane["spells"]) for lane in lanes] == spells
        maren.quickly("doubts/one", number=doubt)
        maren.quickly("grids/one", number=grid)
        maren.quickly("grids/concerns", number=grid)
    maren.quickly("evidence/of_doubt", number=doubt, back=OUTINGS)
    maren.quickly("doubts/widen", number=doubt, back=OUTINGS + 1)


def check_other_screens(maren):
    for path in ["boxes/list", "doubts/cleared", "doubts/open", "grids/list", "moves/grids_out"]:
        maren.quickly(path)
    maren.quickly("boxes/open", code="A")
    maren.quickly("history/of_slot", slot=SLOT)
    query = {"search": "took liver", "filter": "", "sort": "", "page": 2, "page_size": 25}
    for slot in [None, SLOT]:
        assert maren.quickly("history/search", slot=slot, query=query)["total"] == OUTINGS + 1


# Every grid that's out is thrown away, with as long a reason as there may be.
def check_throwing_away(maren):
    for card in maren.call("moves/grids_out"):
        maren.quickly("moves/throw_away", seen=card["sighting"], reason="腎" * 1_000)

    newcomer = maren.register(None)
    assert newcomer == BYSTANDERS + 3
    doubt = maren.quickly("doubts/raise", grid=newcomer, reason="Odd.")
    assert maren.quickly("doubts/one", number=doubt)["short_list"] == []
    assert len(maren.quickly("evidence/of_doubt", number=1, back=0)["companions"]) == BYSTANDERS + 1


# Every grid is on every short list, and each text is as long as it may be.
def check_weight(maren):
    label = {"specimen": "腎" * 80, "preparation": "腎" * 160}
    grids = [maren.call("moves/register", slot=None, label=label) for _ in range(300)]
    doubts = [maren.call("doubts/raise", grid=grid, reason="W" * 1_000) for grid in grids]
    for number in doubts[:280]:
        maren.call("doubts/clear", seen={"number": number, "findings": []}, note="W" * 1_000)

    total = 0
    for path in ["account/me", "doubts/open", "doubts/cleared"]:
        maren.quickly(path)
        total += maren.bytes
    assert total < MOST_BYTES, f"the Doubts screen downloads {total:,} bytes"


# Every grid has the next one's specimen.
def check_ring(maren):
    codes = [first + second for first in "ABCD" for second in string.ascii_uppercase]
    slots = [{"box": code, "number": number} for code in codes for number in range(1, 25)][:RING]
    for code in {slot["box"] for slot in slots}:
        maren.call("boxes/add", code=code, kind="tray_24", lid={"name": "Tray", "location": ""})
    grids = [maren.register(slot) for slot in slots]
    doubt = maren.call("doubts/raise", grid=grids[0], reason="Odd.")
    for grid, named in zip(grids, grids[1:] + grids[:1]):
        seen = {"doubt": doubt, "grid": grid, "outcome": "uninspected"}
        maren.quickly("doubts/inspect", seen=seen, finding={"specimen_of": named})

    # Each is then taken out and put back, so the offer has to warn of them all.
    for card in maren.call("grids/list"):
        maren.call("moves/take_out", seen=card["sighting"])
    for card, slot in zip(maren.call("moves/grids_out"), slots):
        maren.call("moves/put_back", seen=card["sighting"], slot=slot)

    assert len(maren.quickly("grids/concerns", number=grids[0])["findings"]) == 1
    for path in ["boxes/list", "doubts/open", "grids/list"]:
        maren.quickly(path)
    maren.quickly("doubts/one", number=doubt)
    [offer] = maren.quickly("rings/of_doubt", number=doubt)
    assert all(it["taken_by"] for it in offer["corrections"])
    maren.quickly("rings/put_right", seen=offer["ring"])
    places = [card["whereabouts"]["in_slot"] for card in maren.quickly("grids/list")]
    assert places == slots[-1:] + slots[:-1]


with served("long-history") as maren:
    check_doubts(maren, *fill(maren))
    check_other_screens(maren)
    check_throwing_away(maren)
    check_other_screens(maren)

with served("many-doubts") as maren:
    check_weight(maren)

with served("one-ring") as maren:
    check_ring(maren)
