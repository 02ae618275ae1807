"""Takes a feed file apart for feed.stet."""
from xml.etree import ElementTree
from xml.parsers import expat

from stet import Batch, Contest, Count, Document, Figures, Precinct, Unreadable


def parse(xml):
    try:
        root = ElementTree.fromstring(standalone(xml) if may_lose_entities(xml) else xml)
    # The last two are for an encoding that's unknown, or that the parser can't handle.
    except (ElementTree.ParseError, expat.ExpatError, LookupError, ValueError) as error:
        raise Unreadable(f"it isn't valid XML: {error}") from error
    if tag(root) != "results":
        raise Unreadable(f"it begins with <{tag(root)}>, not <results>")

    [counties] = children(root, "county")
    contests = [
        read_contest(county, contest)
        for county in counties
        for contest in children(county, "contest")[0]
    ]
    empty_counties = [county.get("name", "") for county in counties if len(county) == 0]
    return Document(root.get("time", ""), root.get("kind", ""), contests, empty_counties)


def may_lose_entities(xml):
    """A quick test, in any encoding that the parser reads, for a DOCTYPE and a use of an entity."""
    return (b"&" in xml or b"%" in xml) and any(
        "<!DOCTYPE".encode(codec) in xml for codec in ("ascii", "utf-16-le")
    )


def standalone(xml):
    """Returns the file's text, declared standalone and with its parameter entities written out.

    Otherwise ElementTree supposes that an entity is defined in some part of the DTD that it didn't
    read, and silently drops it from an attribute.
    """
    pieces = ['<?xml version="1.0" standalone="yes"?>']
    reader = expat.ParserCreate()

    def skip(name, is_parameter):
        if is_parameter:
            raise expat.ExpatError(f"undefined entity %{name};: line {reader.CurrentLineNumber}")
        pieces.append(f"&{name};")

    def pass_over(context, *_):
        # No other file is ever read. A part of the DTD is taken as empty, and any other is an error.
        return context is None and reader.ExternalEntityParserCreate(None).Parse(b"", True)

    reader.SetParamEntityParsing(expat.XML_PARAM_ENTITY_PARSING_ALWAYS)
    reader.XmlDeclHandler = lambda *_: None
    reader.DefaultHandler = pieces.append
    reader.SkippedEntityHandler = skip
    reader.ExternalEntityRefHandler = pass_over
    reader.Parse(xml, True)
    return "".join(pieces)


def read_contest(county, contest):
    precincts, totals = children(contest, "precinct", "totals")
    return Contest(
        county.get("name", ""),
        contest.get("name", ""),
        [read_precinct(precinct) for precinct in precincts],
        [read_figures(stated) for stated in totals],
    )


def read_precinct(precinct):
    counts, batches = children(precinct, "count", "batch")
    return Precinct(
        precinct.get("name", ""),
        [read_count(count) for count in counts],
        [read_batch(batch) for batch in batches],
    )


def read_count(count):
    return Count(count.get("method", ""), count.get("reported", ""), read_figures(count))


def read_batch(batch):
    return Batch(batch.get("id", ""), batch.get("method", ""), read_figures(batch))


def read_figures(parent):
    [votes] = children(parent, "votes")
    if any(map(len, votes)):
        raise Unreadable("<votes> can only hold a number")
    return Figures([vote.get("candidate", "") for vote in votes], [vote.text or "" for vote in votes])


def children(parent, *tags):
    """Returns a list of the parent's children for each tag.

    Anything else in the parent is refused, since skipping a misspelled element would lose votes.
    """
    found = {name: [] for name in tags}
    refuse_text(parent, parent.text)
    for child in parent:
        siblings = found.get(tag(child))
        if siblings is None:
            raise Unreadable(f"<{tag(child)}> doesn't belong in <{tag(parent)}>")
        siblings.append(child)
        refuse_text(parent, child.tail)
    return list(found.values())


def refuse_text(parent, text):
    if text and not text.isspace():
        raise Unreadable(f"<{tag(parent)}> has text outside its elements")


def tag(element):
    """The element's name without its namespace."""
    return element.tag.rpartition("}")[2]
