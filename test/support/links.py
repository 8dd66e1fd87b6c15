"""Links to towns and puzzles, as addresses on the site."""
import base64

FIRST_SHORE = "___~~~______"


def link(subject, text):
    return f"/?{subject}=" + base64.urlsafe_b64encode(text.encode()).decode().rstrip("=")


def harbor_sketch(stories, shore=FIRST_SHORE):
    """A harbor that has only these lowest stories."""
    return "............ " * (5 - len(stories.split())) + f"{stories} {shore}"


def town_link(stories, shore=FIRST_SHORE):
    return link("town", harbor_sketch(stories, shore))


# Two homes and a shop, which score 14 of 14.
SMALL_TOWN = town_link("12b.........")

# The street puzzle, which scores 7 of 14. Friends hold links like this one, so it mustn't be edited
# to suit a change.
STREET = "......1==2=b"
STREET_TITLE = "Café <b>水</b> & 1+1"
STREET_PARCEL = '{"title":"%s","given":"%s","answer":"%s","spares":[0,1,0,0,0,0,0,0]}' % (
    STREET_TITLE,
    harbor_sketch(STREET.replace("=", ".")),
    harbor_sketch(STREET),
)
STREET_PUZZLE = link("puzzle", STREET_PARCEL)


def puzzle_link(title):
    """The street puzzle, with another title."""
    return link("puzzle", STREET_PARCEL.replace(STREET_TITLE, title))
