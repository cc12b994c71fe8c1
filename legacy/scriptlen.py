"""The writers' room's script parser, and its estimate of how long a scene is.

Scripts are plain text, in a subset of Fountain, with a blank line between paragraphs.
"""

import re
from dataclasses import dataclass, field

BYTES_PER_PAGE = 1200

HEADING = re.compile(r"(INT|EXT|I/E|INT/EXT|EXT/INT)[.\s]|EST\.")
FRONT_NUMBER = re.compile(r"([0-9]+[A-Z]*)\.?\s+(?=INT|EXT|I/E)")
DOUBTFUL = re.compile(r"(EST\.\s*|\.)[0-9]", re.IGNORECASE)
SCENE_NUMBER = re.compile(r"#([0-9A-Za-z.-]+)#$")
BRACKET = re.compile(r"\([^)]*\)?")
SECTION_OR_SYNOPSIS = re.compile(r"#+(\s|$)|=")
PAGE_BREAK = re.compile(r"={3,}")
TITLE_PAGE = re.compile(r"(title|episode|series|credit|authors?|source|draft\sdate|contact):", re.IGNORECASE)
COMMENT_START = re.compile(r"/\*|\[\[")
COMMENT_END = {"/*": "*/", "[[": "]]"}

# The joiners, tags and variation selectors, which src/visible.stet leaves after a letter that isn't ASCII.
SHAPING = re.compile("[\u200c\u200d\U000e0020-\U000e007f\u180b-\u180d\u180f\ufe00-\ufe0f\U000e0100-\U000e01ef]")


class ScriptError(Exception):
    def __init__(self, line, message):
        super().__init__(f"line {line}: {message}")
        self.line = line
        self.message = message


@dataclass
class Paragraph:
    kind: str  # "action", "speech", "transition" or "page_break", which has no lines
    lines: list
    speaker: str = ""


@dataclass
class Scene:
    number: str
    heading: str
    line: int
    paragraphs: list = field(default_factory=list)


@dataclass
class Script:
    opening: list = field(default_factory=list)  # The paragraphs before the first heading.
    scenes: list = field(default_factory=list)
    title_page: list = field(default_factory=list)  # Each line's number in the file, and its text.


def parse(text):
    script = Script()
    paragraphs = script.opening
    last_whole = "0"  # The latest scene number that's all digits.
    for index, run in enumerate(_runs(text)):
        lines = run.lines
        if index == 0 and run.start == "title_key":
            script.title_page = list(zip(run.numbers, lines))
            continue
        if run.start == "doubtful":
            advice = "! at its start makes it action, and a number at its end, such as #12#, makes it a heading"
            raise ScriptError(run.numbers[0], f"this could be action or a heading: {advice}")
        if run.has_page_break_above:
            paragraphs.append(Paragraph("page_break", []))
        if run.start == "heading":
            scene = _scene(lines[0], run.numbers[0], last_whole)
            if scene.number.isdigit():
                last_whole = scene.number
            script.scenes.append(scene)
            paragraphs = scene.paragraphs
            lines = lines[1:]
        if run.has_page_break_under_heading:
            paragraphs.append(Paragraph("page_break", []))
        if lines:
            paragraphs.append(_paragraph(lines))
    return script


def estimate_eighths(scene):
    """Guesses a scene's length from its size in bytes, to the nearest eighth of a page."""
    texts = [scene.heading]
    for paragraph in scene.paragraphs:
        texts += [paragraph.speaker, *paragraph.lines]
    size = sum(len(text.encode("utf-8")) for text in texts)
    return max(1, (size * 8 + BYTES_PER_PAGE // 2) // BYTES_PER_PAGE)


def _printed_lines(text):
    """Yields each line, leaving out [[notes]] and /* cuts */, with the number of the one where its text starts."""
    comments = _CommentCutter()
    parts, starts_on = [], 0  # The text so far of a line that has comments in it.
    for number, line in enumerate(_typed_lines(text), 1):
        if not comments.opener and "[[" not in line and "/*" not in line:
            yield number, line.strip()
            continue

        # A line that holds only a comment isn't a blank line, so it yields nothing, and doesn't end a speech.
        kept = comments.cut(line, number)
        if not parts:
            if not kept.strip():
                continue
            starts_on = number
        parts.append(kept)

        # A line break inside a comment is left out with it, but a blank line there still parts the text.
        if not comments.opener or not line.strip():
            yield starts_on, "".join(parts).strip()
            parts = []
    comments.refuse_if_open()


def _typed_lines(text):
    """Splits a script at LF, CRLF or CR. A tab is one space."""
    return text.removeprefix("\ufeff").replace("\t", " ").replace("\r\n", "\n").replace("\r", "\n").split("\n")


class _CommentCutter:
    """Takes the comments out of a script's lines, in turn. One may stay open from a line to the next."""

    def __init__(self):
        self.opener = None  # What opened the comment that's still open, if one is.
        self.opened_on = 0

    def cut(self, line, number):
        """Returns the line's text outside comments."""
        if self.opener and self.opener not in line and COMMENT_END[self.opener] not in line:
            return ""
        kept = []
        at = self._skip_comment(line, number, 0) if self.opener else 0
        while at < len(line) and (start := COMMENT_START.search(line, at)):
            kept.append(line[at : start.start()])
            self.opener, self.opened_on = start.group(), number
            at = self._skip_comment(line, number, start.end())
        return "".join(kept) + line[at:]

    def _skip_comment(self, line, number, at):
        """Returns where the comment that's open at line[at] closes, or the line's end if it stays open."""
        closer = COMMENT_END[self.opener]
        end = line.find(closer, at)
        if self.opener in line[at : end if end >= 0 else None]:
            problem = f"a comment isn't closed with {closer} before the next one opens"
            raise ScriptError(self.opened_on, f"{problem}, on line {number}")
        if end < 0:
            return len(line)
        self.opener = None
        return end + len(closer)

    def refuse_if_open(self):
        if self.opener:
            raise ScriptError(self.opened_on, f"a comment is never closed with {COMMENT_END[self.opener]}")


def _runs(text):
    """Yields each run of lines. A blank line ends one, and a heading in capitals starts a new one."""
    run = _Run()
    for number, line in _printed_lines(text):
        if run.lines and (not line or _is_heading_in_capitals(line)):
            yield run
            run = _Run()
        if line:
            run.add(number, line)
    if run.lines:
        yield run


class _Run:
    """Lines that are typed together: a title page, a paragraph, or a heading and any paragraph right under it."""

    def __init__(self):
        self.lines = []
        self.numbers = []  # Each line's number in the file.
        self.start = None  # What kind of line the first is.
        self.has_page_break_above = False
        self.has_page_break_under_heading = False

    def add(self, number, line):
        # Sections (#), synopses (=) and page breaks (===) aren't printed. Inside a paragraph, they're text.
        if not SECTION_OR_SYNOPSIS.match(line) or self._has_text():
            if not self.lines:
                self.start = _line_kind(line)
            self.lines.append(line)
            self.numbers.append(number)
        elif PAGE_BREAK.fullmatch(line):
            if self.lines:
                self.has_page_break_under_heading = True
            else:
                self.has_page_break_above = True

    def _has_text(self):
        """Whether it has any line but a heading."""
        return len(self.lines) > (1 if self.start == "heading" else 0)


def _line_kind(line):
    """What a line is if no paragraph is just above it: "title_key", "doubtful", "heading" or "text".

    A doubtful line reads as well as action as a heading, as "Est. 1962" and ".45 on the table" do.
    """
    _, rest = _split_front_number(line)

    # Every match that ignores case belongs here, and is made on `plain`. Such a match takes a few letters, such
    # as Turkish's dotless i, for ASCII ones, and so has to look past any joiner after them. No other match does.
    plain = rest if rest.isascii() else SHAPING.sub("", rest)
    if TITLE_PAGE.match(plain):
        return "title_key"
    if DOUBTFUL.match(plain) and not SCENE_NUMBER.search(line):
        return "doubtful"
    if HEADING.match(plain.upper()) or (line[0] == "." and line[1:2].isalnum()):
        return "heading"
    return "text"


def _is_heading_in_capitals(line):
    _, rest = _split_front_number(line)
    if rest.startswith("EST."):  # This one can be doubtful.
        return _line_kind(line) == "heading"
    return bool(HEADING.match(rest))


def _split_front_number(line):
    found = FRONT_NUMBER.match(line)
    return (found.group(1), line[found.end() :]) if found else (None, line)


def _scene(line, line_number, last_whole):
    front, heading = _split_front_number(line)
    heading, end = heading.removeprefix("."), None
    if found := SCENE_NUMBER.search(heading):
        heading, end = heading[: found.start()].rstrip(), found.group(1).upper()
    if front and end and front != end:
        raise ScriptError(line_number, f"this heading is numbered {front} in front, but {end} at its end")
    return Scene(front or end or _one_more(last_whole), heading, line_number)


def _one_more(digits):
    # This carries by hand, since int() raises an error on a very long number.
    head = ("0" + digits).rstrip("9")
    nines = len(digits) + 1 - len(head)
    return f"{head[:-1]}{int(head[-1]) + 1}{'0' * nines}".lstrip("0")


def _is_name(line):
    """Whether a line is in capitals before its first bracket, and has no small letter outside brackets."""
    return line.partition("(")[0].isupper() and BRACKET.sub("", line).isupper()


def _paragraph(lines):
    first, rest = lines[0], lines[1:]
    if first.startswith("!"):
        return Paragraph("action", [first[1:], *rest])
    if first.startswith(">") or (not rest and first.isupper() and first.endswith("TO:")):
        return Paragraph("transition", [line.removeprefix(">").lstrip() for line in lines])
    if rest and (first.startswith("@") or _is_name(first)):
        return Paragraph("speech", rest, first.removeprefix("@"))
    return Paragraph("action", lines)
