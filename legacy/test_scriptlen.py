import itertools
import unittest

from scriptlen import Paragraph, Scene, ScriptError, estimate_eighths, parse


def paragraphs(text):
    return parse("INT. BUKA - DAY\n\n" + text).scenes[0].paragraphs


class Parsing(unittest.TestCase):
    def test_scenes_are_numbered_in_order_unless_they_say(self):
        script = parse("INT. BUKA - DAY\n\next. road - day #1a#\n\n.FLASHBACK\n\n...and so on")
        self.assertEqual(
            [(scene.number, scene.heading, scene.line) for scene in script.scenes],
            [("1", "INT. BUKA - DAY", 1), ("1A", "ext. road - day", 3), ("2", "FLASHBACK", 5)],
        )

    def test_a_heading_in_capitals_needs_no_blank_lines(self):
        script = parse("ADE\nCall me on\next. 204\nINT./EXT. CAR\nRain.")
        self.assertEqual(script.opening, [Paragraph("speech", ["Call me on", "ext. 204"], "ADE")])
        self.assertEqual(script.scenes, [Scene("1", "INT./EXT. CAR", 4, [Paragraph("action", ["Rain."])])])

    def test_the_title_page_is_left_out(self):
        script = parse("\ufeffTitle: Eko\r\nAuthor: Us\r\n\r\nFADE IN:\r\n")
        self.assertEqual(script.opening, [Paragraph("action", ["FADE IN:"])])

    def test_the_title_page_is_kept_with_its_line_numbers(self):
        script = parse("\nTitle: Eko\n[[blue\npages]]\n\tEpisode: 4\nINT. BUKA\nEpisode: 5")
        self.assertEqual(script.title_page, [(2, "Title: Eko"), (5, "Episode: 4")])
        self.assertEqual(parse("FADE IN:\n\nEpisode: 4").title_page, [])

    def test_speeches(self):
        for name in ["ADE", "ADE (on the phone)", "\u1eccLA\u0301"]:
            self.assertEqual(paragraphs(f"{name}\n(low)\nYes."), [Paragraph("speech", ["(low)", "Yes."], name)])
        self.assertEqual(paragraphs("@McCoy\nYes."), [Paragraph("speech", ["Yes."], "McCoy")])

    def test_capitals_that_are_not_a_speaker(self):
        self.assertEqual(
            paragraphs("BANG!\n\n!NEPA\nstrikes.\n\nCUT TO:\n\n> FADE OUT."),
            [
                Paragraph("action", ["BANG!"]),
                Paragraph("action", ["NEPA", "strikes."]),
                Paragraph("transition", ["CUT TO:"]),
                Paragraph("transition", ["FADE OUT."]),
            ],
        )

    def test_what_is_not_printed(self):
        text = "# Act one\n= They meet.\nADE\n[[louder?]]\nYes/* no */.\n/*\n\nINT. CUT SCENE\n*/\nNow."
        self.assertEqual(paragraphs(text), [Paragraph("speech", ["Yes.", "Now."], "ADE")])

    def test_a_section_mark_inside_a_paragraph_is_text(self):
        script = parse("INT. BUKA\nADE\n#1 fan.\n\nBOLA\n= trouble")
        self.assertEqual([each.lines for each in script.scenes[0].paragraphs], [["#1 fan."], ["= trouble"]])

    def test_an_open_comment_is_refused(self):
        with self.assertRaisesRegex(ScriptError, "line 3: .* never closed"):
            paragraphs("[[fix this\n\nINT. NEXT")

    def test_turning_a_synopsis_into_a_page_break_changes_no_number_or_estimate(self):
        def outcome(lines, mark):
            try:
                script = parse("\n".join(lines).replace("?", mark))
            except ScriptError as error:
                return str(error)
            scenes = [(scene.number, scene.line, estimate_eighths(scene)) for scene in script.scenes]
            return len(script.title_page), scenes

        # Under "INT. A", the long line is one byte short of a second eighth.
        choices = ["?", "", "INT. A", "ext. b", "EST. 1962", "Title: Eko", "ADE", "x" * 218]
        for lines in itertools.product(choices, repeat=5):
            self.assertEqual(outcome(lines, "==="), outcome(lines, "= a"), lines)


class Estimating(unittest.TestCase):
    def test_an_eighth_is_150_bytes(self):
        for size, eighths in [(0, 1), (224, 1), (225, 2), (1200, 8)]:
            self.assertEqual(estimate_eighths(Scene("1", "x" * size, 1)), eighths)

    def test_tone_marks_inflate_it(self):
        def estimate(name):
            return estimate_eighths(Scene("1", "", 1, [Paragraph("speech", ["No."], name)] * 50))

        self.assertEqual((estimate("OLA"), estimate("O\u0323LA\u0301")), (2, 3))


if __name__ == "__main__":
    unittest.main()
