#!/usr/bin/env python3
"""Checks that $PROGRAM takes about as long over one event of 20,000 athletes as over one heat.

Everyone is J Kim, so any search through all of an athlete's namesakes takes quadratic time.
"""
import os
import resource
import subprocess

IDS = range(20_000)


def write(file, header, rows):
    with open(f"meet/{file}", "w", encoding="utf-8") as out:
        out.writelines(f"{line}\n" for line in [header, *rows])


def processor_time():
    used = resource.getrusage(resource.RUSAGE_CHILDREN)
    return used.ru_utime + used.ru_stime


def time_run(heats, events, ending):
    """Returns the best of three times. Each row must end as `ending` says, naming the first other athlete."""
    write("heats.csv", "heat,athlete", heats)
    write("events.csv", "event,athlete", events)
    times = []
    for _ in range(3):
        start = processor_time()
        ran = subprocess.run([os.environ["PROGRAM"], "meet"], capture_output=True, encoding="utf-8")
        times.append(processor_time() - start)
        assert ran.returncode == 1, ran.stderr
        assert ran.stdout.splitlines()[1:] == [f"bib,{at},Jin Kim,{ending.format(int(at == 0))}" for at in IDS]
    return min(times)


os.mkdir("meet")
write("entries.csv", "athlete,name,preferred", [f"{at},Jin [Kim]," for at in IDS])
write("displays.csv", "display,width,characters,capitals,forms", ["bib,10,A-Z ,all_names,{family}|{given:1} {family}"])
write("substitutes.csv", "letter,substitute", [])
race = [f"Road race,{at}" for at in IDS]
solo_starts = [f"Start {at},{at}" for at in IDS]
for issued, in_heat, in_event in [
    ([], ",KIM could also mean {} in the same heat", ",KIM could also mean {} in the same event"),
    (IDS, ",KIM was also issued to {} in the same heat", "KIM,KIM was also issued to {} in the same event"),
]:
    write("issued.csv", "display,athlete,label", [f"bib,{at},KIM" for at in issued])
    as_heat = time_run(race, [], in_heat)
    for heats in [[], solo_starts]:
        as_event = time_run(heats, race, in_event)
        print(f"{as_heat:.2f} s as a heat, {as_event:.2f} s as an event")

        # A search through every namesake takes over ten times as long.
        assert as_event < 3 * as_heat
