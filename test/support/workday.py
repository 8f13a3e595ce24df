"""Times each step of a day's work on a floor."""
import time

# A step takes a second or two. This leaves room for a slow or busy machine.
MOST_SECONDS = 12


def timed(name, step):
    start = time.monotonic()
    step()
    seconds = time.monotonic() - start
    print(f"{seconds:5.1f} s  {name}", flush=True)
    assert seconds < MOST_SECONDS, f"{name} took too long"


def work_on(tab, scheme):
    """Plans the floor and goes round the page. Returns the totals that it ends with."""
    tab.patience = MOST_SECONDS
    timed("Open", lambda: tab.open_scheme(scheme))
    timed("Plan the floor", lambda: (tab.click("Plan the floor"), tab.wait_for(".preview .steps")))
    for name in ["Apply", "Add a truck", "Done", "Undo", "Workload", "Volumes", "Every code",
                 "Bin cards", "Floor", "Suggestions", "Edit Intake table"]:
        timed(name, lambda: tab.click(name))
    timed("Reload", tab.reload)
    return tab.texts(".totals dd")


def follow(tab, code):
    tab.run("document.querySelector('.tracker input').select()")
    timed(f"Follow {code}", lambda: (tab.send("Input.insertText", text=code), tab.settle()))
    return tab.texts(".tracker p > span")[0]
