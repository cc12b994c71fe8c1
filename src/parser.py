"""The Python side of parser.stet, which passes on what the room's module says."""

import scriptlen
from stet import Paragraph, Scene, Script, SyntaxProblem, TitleLine


def parse(text: str) -> Script:
    try:
        script = scriptlen.parse(text)
    except scriptlen.ScriptError as error:
        raise SyntaxProblem(error.line, error.message) from error
    return Script(
        [TitleLine(*each) for each in script.title_page],
        [_paragraph(each) for each in script.opening],
        [_scene(each) for each in script.scenes],
    )


def _scene(scene: scriptlen.Scene) -> Scene:
    paragraphs = [_paragraph(each) for each in scene.paragraphs]
    return Scene(scene.number, scene.heading, scene.line, paragraphs, scriptlen.estimate_eighths(scene))


def _paragraph(paragraph: scriptlen.Paragraph) -> Paragraph:
    match paragraph.kind:
        case "action":
            return Paragraph.action(paragraph.lines)
        case "speech":
            return Paragraph.speech(paragraph.speaker, paragraph.lines)
        case "transition":
            return Paragraph.transition(paragraph.lines)
        case "page_break":
            return Paragraph.page_break
    raise ValueError(f"unknown kind of paragraph: {paragraph.kind}")
