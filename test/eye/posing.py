"""Has the page photographed."""
import json
import subprocess


def pose(call):
    """Runs a function of site/src/posing.tests, and gives its lines."""
    command = ["stet", "eval", "site/src/posing.tests", "--json", "--for", "5m", call]
    run = subprocess.run(command, capture_output=True, text=True)
    try:
        return json.loads(json.loads(run.stdout)["lines"][0]["cases"][0]["results"][0])
    except (ValueError, LookupError):
        raise RuntimeError(f"{call} couldn't take its pictures:\n{run.stdout}{run.stderr}")


def box_of(text):
    return [round(float(number)) for number in text.split()]
