#!/usr/bin/env python3
"""Breeds a station whose true pedigree is known, and runs the built program, $PROGRAM, on its records.

True records must raise no doubt. Once some parents are replaced by guesses, the program must blame
mostly those, and must list the true parent. The same goes with yard records, which must shorten the
lists. With births dated by year alone, it must report every cow that has too many calves. Placeholders
must give the same report as blanks. Give a number of founding cows to try another size.
"""
import datetime
import itertools
import os
import random
import re
import statistics
import subprocess
import sys
import time

COWS = int(sys.argv[1]) if len(sys.argv) > 1 else 4000
PADDOCKS = max(COWS // 200, 2)
YEARS = 8
MARKERS = 12
rng = random.Random(1)
animals, moves = [], []


class Animal:
    def __init__(self, sex, born, dam=None, sire=None):
        self.number, self.sex, self.born = len(animals), sex, born
        self.parents = {"dam": dam, "sire": sire}
        self.pregnancies = []
        self.range = (born - rng.randrange(60), born + rng.randrange(60))
        self.died = born + rng.randrange(3000, 4500)
        self.tags = [f"A{self.number}"] + [f"R{self.number}"] * (rng.random() < 0.1)
        self.copies = [
            [rng.choice(p.copies[m]) if p else rng.randrange(1, 9) for p in (dam, sire)]
            for m in range(MARKERS)
        ]
        self.is_tested = rng.random() < (0.9 if sex == "M" and not dam else 0.3)
        animals.append(self)

    def any_tag(self):
        return rng.choice(self.tags)


def breed():
    bulls = [Animal("M", -rng.randrange(700, 1000)) for _ in range(PADDOCKS * 6)]
    cows = [Animal("F", -rng.randrange(700, 2500)) for _ in range(COWS)]
    for start in range(0, YEARS * 365, 365):
        rng.shuffle(bulls)
        for place, bull in enumerate(bulls):
            moves.extend([(bull, start, f"P{place % PADDOCKS}"), (bull, start + 60, "Bull Camp")])
        for cow in [cow for cow in cows if cow.born + 400 < start < cow.died - 365]:
            paddock = rng.randrange(PADDOCKS)
            moves.append((cow, start, f"P{paddock}"))
            sire = rng.choice(bulls[paddock::PADDOCKS])
            conceived = start + rng.randrange(61)
            if rng.random() < 0.8 and conceived <= sire.died:
                calf = Animal(rng.choice("FM"), conceived + rng.randrange(273, 294), cow, sire)
                cow.pregnancies.append((conceived, calf.born))
                if calf.sex == "F" and rng.random() < 0.4:
                    cows.append(calf)
                else:
                    calf.died = calf.born + rng.randrange(400, 700)
    return bulls, cows


def date(day):
    return datetime.date(2015, 11, 1) + datetime.timedelta(day)


def save(name, header, rows):
    with open(f"station/{name}.csv", "w") as file:
        file.write(header + "\n")
        file.writelines(",".join(map(str, row)) + "\n" for row in rows)


def save_animals(guesses):
    def parent(animal, role):
        recorded = guesses.get((animal.number, role), animal.parents[role])
        return recorded.any_tag() if recorded else ""

    save("animals", "tag,sex,born_from,born_to,dam,sire,died", (
        (a.any_tag(), a.sex, *map(date, a.range), parent(a, "dam"), parent(a, "sire"), date(a.died))
        for a in animals))


def run(*options):
    start = time.monotonic()
    done = subprocess.run([os.environ["PROGRAM"], "station", *options], capture_output=True, text=True)
    print(f"{len(animals)} animals {' '.join(options)}: {time.monotonic() - start:.1f} s")
    assert done.stderr == "", done.stderr
    return done


bulls, cows = breed()
os.makedirs("station", exist_ok=True)
rng.shuffle(moves)
save("tags", "old_tag,new_tag", (a.tags for a in animals if len(a.tags) == 2))
save("movements", "tag,date,paddock", ((a.any_tag(), date(day), to) for a, day, to in moves))
save("markers", "tag,marker,allele1,allele2", (
    (a.any_tag(), f"M{m}", *rng.sample(a.copies[m], 2))
    for a in animals if a.is_tested for m in range(MARKERS) if rng.random() < 0.95))

save_animals({})
clean = run()
assert clean.returncode == 0, clean.stdout[:2000]

guesses = {}
for calf in animals:
    if calf.parents["dam"] and rng.random() < 0.05:
        role = "dam" if rng.random() < 0.2 else "sire"
        guess = rng.choice(cows if role == "dam" else bulls)
        if guess is not calf.parents[role]:
            guesses[calf.number, role] = guess


def check_guesses(sampler):
    """Returns the length of a typical list of dams, and of sires."""
    save_animals(guesses)
    found = run()
    assert found.returncode == 1

    ranked = found.stdout.split("\n\n")[1].splitlines()[1:]
    blamed = [re.search(r"the (dam|sire) of [AR](\d+)", line) for line in ranked if ": explains" in line]
    right = [(int(m[2]), m[1]) for m in blamed if m and (int(m[2]), m[1]) in guesses]
    print(f"{len(guesses)} wrong guesses, {len(blamed)} entries blamed, {len(right)} of them rightly")
    assert len(right) >= 0.9 * len(blamed) and len(right) >= 0.8 * len(guesses)

    for number, role in sampler.sample(right, 10):
        listed = run("--animal", f"A{number}").stdout
        assert re.search(rf"^      {animals[number].parents[role].tags[-1]}\b", listed, re.M), listed[:2000]

    sizes = {"Dam": [], "Sire": []}
    for role, size in re.findall(r"^  (Dam|Sire) .*?^    (No|[\d,]+) other", found.stdout, re.M | re.S):
        sizes[role].append(0 if size == "No" else int(size.replace(",", "")))
    dams, sires = map(statistics.median_low, sizes.values())
    print(f"a typical list has {dams} dams or {sires} sires")
    return dams, sires


def yard_records():
    yard = random.Random(2)
    for animal in animals:
        if animal.sex == "M":
            if animal.parents["dam"]:
                yield animal, animal.born + yard.randrange(60, 180), "castrated"
            continue
        if yard.random() < 0.2:
            last_needed = animal.pregnancies[-1][0] if animal.pregnancies else animal.born
            yield animal, last_needed + yard.randrange(300), "spayed"
        for day in range(110, YEARS * 365, 365):
            if animal.born <= day <= animal.died:
                # Every pregnancy that's younger than the detection age is missed.
                is_found = any(conceived + 60 <= day < born for conceived, born in animal.pregnancies)
                yield animal, day, "pregnant" if is_found else "empty"


def check_placeholders():
    with_blanks = run().stdout
    with open("station/animals.csv") as file:
        header, *rows = file.read().splitlines()
    # Only parents are blank here, so 0 will do too.
    words = itertools.cycle(["unknown", "unk", "?", "-", "--", "NA", "N/A", "0"])
    save("animals", header, ([cell or next(words) for cell in row.split(",")] for row in rows))
    assert run().stdout == with_blanks


dams, sires = check_guesses(rng)
check_placeholders()

save("events", "tag,date,event", ((a.tags[0], date(day), event) for a, day, event in yard_records()))
save_animals({})
clean = run()
assert clean.returncode == 0, clean.stdout[:2000]

fewer_dams, fewer_sires = check_guesses(random.Random(3))
assert fewer_dams < dams and fewer_sires < sires / 10
os.remove("station/events.csv")


def year_of(day):
    start, end = (datetime.date(date(day).year, *end) for end in ((1, 1), (12, 31)))
    return (start - date(0)).days, (end - date(0)).days


def is_crowded(cow, calves):
    # No year lies inside another, so the calves can be taken in order.
    day = cow.range[0] + 180 + 260
    for first, last in sorted(calf.range for calf in calves):
        day = max(day, first)
        if day > min(last, cow.died):
            return True
        day += 280
    return False


for animal in animals:
    animal.range = year_of(animal.born)
save_animals({})
clean = run()
assert clean.returncode == 0, clean.stdout[:2000]

# Each guess is a cow that did calve that year, so her age and her death don't give it away.
calves = [calf for calf in animals if calf.parents["dam"]]
dams_in, calves_of, guesses = {}, {}, {}
for calf in calves:
    dams_in.setdefault(calf.range, []).append(calf.parents["dam"])
for calf in calves:
    dam = rng.choice(dams_in[calf.range]) if rng.random() < 0.1 else calf.parents["dam"]
    guesses[calf.number, "dam"] = dam
    calves_of.setdefault(dam, []).append(calf)

save_animals(guesses)
os.remove("station/movements.csv")
os.remove("station/markers.csv")
crowded = {cow.number for cow, own in calves_of.items() if is_crowded(cow, own)}
reported = {int(number) for number in re.findall(r"^  Dam [AR](\d+)", run().stdout, re.M)}
print(f"dated by year: {len(crowded)} cows have too many calves, and {len(reported)} are reported")
assert crowded and reported == crowded
