"""What the scripts here share: writing the command's two files, and running it.
This isn't a script itself, so it has no #! line."""
import json
import os
import resource
import subprocess

DEADLINES = {"first_use_months": 84, "suspension_months": 36, "continuous_use_days": 90}


def event(date, kind, **fields):
    return {"date": date, "event": kind, **fields}


def file(date, name, bands, position=0):
    return event(date, "file", filing=name, position=position, bands=bands)


class Office:
    """A set of rules and a history, saved under a name. `spacing` gives each band's degrees."""

    def __init__(self, name, spacing, history):
        rules = {
            "deadlines": DEADLINES,
            "spacing": [{"band": band, "within_degrees": arc} for band, arc in spacing.items()],
        }
        self.files = [f"{name}.rules", f"{name}.history"]
        for path, contents in zip(self.files, [rules, history]):
            with open(path, "w") as out:
                json.dump(contents, out)

    def run(self, on, *options):
        """Returns the JSON that the built command prints, and the seconds of CPU that it took."""
        command = [os.environ["PROGRAM"], *self.files, "--on", on, "--json", *options]
        started = cpu_seconds()
        listing = subprocess.run(command, check=True, stdout=subprocess.PIPE).stdout
        return listing, cpu_seconds() - started

    def rows(self, on, *options):
        """Does the same, but returns the rows."""
        listing, seconds = self.run(on, *options)
        return json.loads(listing), seconds


def cpu_seconds():
    usage = resource.getrusage(resource.RUSAGE_CHILDREN)
    return usage.ru_utime + usage.ru_stime
