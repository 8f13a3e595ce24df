"""Schemes as the page saves them. A range is a pair of codes."""


def areas(first, last):
    return (first * 100, last * 100 + 99)


def scheme(tables, trucks, volumes=()):
    """A table is a name and its bins, and a bin is a label and the number of its truck, if any.
    A truck is a name and its ranges, and a volume is a range and its parcels."""
    def written(ranges):
        return [{"first": first, "last": last} for first, last in ranges]

    return {
        "intake": 1,
        "tables": [
            [i, {"name": name, "capacity": 1_000_000, "bins": [
                {"label": written(label), "wire": truck and {"truck": truck}}
                for label, truck in bins]}]
            for i, (name, bins) in enumerate(tables, 1)],
        "trucks": [[i, {"name": name, "serves": written(ranges)}]
                   for i, (name, ranges) in enumerate(trucks, 1)],
        "volumes": [{"note": "", "range": written([codes])[0], "parcels": parcels}
                    for codes, parcels in volumes],
    }


def spare_tables(count=30):
    return [(f"Table {i}" if i else "Intake", [([], None)] * 5) for i in range(count)]
