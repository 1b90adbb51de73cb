#!/usr/bin/env python3
"""Checks that $PROGRAM takes about as long over one event of 20,000 athletes as over one heat,
and on a display that follows another as on one that doesn't.

Everyone is J Kim, so any search through all of an athlete's namesakes takes quadratic time.
"""
import os
import resource
import subprocess

IDS = range(20_000)
LAYOUT = "10,A-Z ,all_names,{family}|{given:1} {family}"


def write(file, header, rows):
    with open(f"meet/{file}", "w", encoding="utf-8") as out:
        out.writelines(f"{line}\n" for line in [header, *rows])


def processor_time():
    used = resource.getrusage(resource.RUSAGE_CHILDREN)
    return used.ru_utime + used.ru_stime


def time_run(heats, events, *options, **endings):
    """Returns the best of three times. Each row must have its display's ending, naming the first other athlete."""
    write("heats.csv", "heat,athlete", heats)
    write("events.csv", "event,athlete", events)
    times = []
    for _ in range(3):
        start = processor_time()
        ran = subprocess.run([os.environ["PROGRAM"], *options, "meet"], capture_output=True, encoding="utf-8")
        times.append(processor_time() - start)
        assert ran.returncode == any(not ending.endswith(",") for ending in endings.values()), ran.stderr
        assert ran.stdout.splitlines()[1:] == [
            f"{display},{at},Jin Kim,{ending.format(int(at == 0))}" for display, ending in endings.items() for at in IDS
        ]
    return min(times)


os.mkdir("meet")
write("entries.csv", "athlete,name,preferred", [f"{at},Jin [Kim]," for at in IDS])
write("displays.csv", "display,width,characters,capitals,forms", [f"bib,{LAYOUT}"])
write("substitutes.csv", "letter,substitute", [])
race = [f"Road race,{at}" for at in IDS]
solo_starts = [f"Start {at},{at}" for at in IDS]
for issued, in_heat, in_event in [
    ([], ",KIM could also mean {} in the same heat", ",KIM could also mean {} in the same event"),
    (IDS, ",KIM was also issued to {} in the same heat", "KIM,KIM was also issued to {} in the same event"),
]:
    write("issued.csv", "display,athlete,label", [f"bib,{at},KIM" for at in issued])
    as_heat = time_run(race, [], bib=in_heat)
    for heats in [[], solo_starts]:
        as_event = time_run(heats, race, bib=in_event)
        print(f"{as_heat:.2f} s as a heat, {as_event:.2f} s as an event")

        # A search through every namesake takes over ten times as long.
        assert as_event < 3 * as_heat

# Every bib is KIM. The board can't copy it within one event or for the unplaced, and can for a solo start.
write("issued.csv", "display,athlete,label", [f"bib,{at},KIM" for at in IDS])
for heats, events, bib, board in [
    ([], race, "KIM,KIM was also issued to {} in the same event", ",KIM could also mean {} in the same event"),
    ([], [], "KIM,", ",KIM could also mean {} once heats are drawn"),
    (solo_starts, [], "KIM,", "KIM,"),
]:
    times = []
    for follows in ["", "bib"]:
        write("displays.csv", "display,width,characters,capitals,forms,follows", [f"bib,{LAYOUT},", f"board,{LAYOUT},{follows}"])
        times.append(time_run(heats, events, "--dry-run", bib=bib, board=board))
    print(f"{times[0]:.2f} s on its own, {times[1]:.2f} s following")
    assert times[1] < 4 * times[0]
