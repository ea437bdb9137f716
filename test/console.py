"""A relay whose screen can be read, since a frame only sends the cells that have changed."""
import re
from harness import Relay

ROWS, COLUMNS = 24, 100
FRAME_END = b"\x1b[?2026l"
TOKENS = re.compile(r"\x1b\[([ -?]*)([@-~])|([\r\n])|([^\x1b\r\n]+)")
PAGE_UP, ESCAPE = b"\x1b[5~", b"\x1b"


class Console(Relay):
    def __init__(self, script):
        """The service runs this shell script, and then waits."""
        super().__init__(["sh", "-c", f"{script}; exec cat > sent"])
        self.cells, self.row, self.column, self.drawn = [""] * ROWS, 0, 0, 0

    def screen(self):
        """The rows, as of the last whole frame."""
        end = max(self.output.rfind(FRAME_END), 0)
        for token in TOKENS.findall(self.output[self.drawn:end].decode()):
            self.draw(*token)
        self.drawn = end
        return [row.strip() for row in self.cells]

    def draw(self, number, command, control, text):
        cells = self.cells[self.row]
        if text:
            end = self.column + len(text)
            self.cells[self.row] = (cells[:self.column].ljust(self.column) + text + cells[end:])[:COLUMNS]
            self.column = end
        elif control == "\r":
            self.column = 0
        elif control == "\n" and self.row == ROWS - 1:
            self.cells = self.cells[1:] + [""]
        elif control == "\n" or command == "B":
            self.row += int(number or 1)
        elif command == "A":
            self.row -= int(number or 1)
        elif command == "G":
            self.column = int(number) - 1
        elif command in "JK":
            self.cells[self.row] = "" if number == "2" else cells[:self.column]
            if command == "J":
                self.cells[self.row + 1:] = [""] * (ROWS - self.row - 1)

    def find_row(self, start):
        return next((at for at, row in enumerate(self.screen()) if row.startswith(start)), None)

    def expect_row(self, start, seconds=30):
        self.read_until(lambda: self.find_row(start) is not None, start, seconds)

    def page(self, title):
        """The rows between that title and the totals."""
        self.expect_row(title)
        return self.screen()[self.find_row(title) + 1:-2]

    def search(self, command, title):
        self.type(command.encode() + b"\r")
        return self.page(title)

    def page_back(self, title, first):
        """Pages up until that row is at the top, and returns every row from there on."""
        rows = self.page(title)
        while rows[0] != first:
            self.type(PAGE_UP)
            self.read_until(lambda: self.page(title)[0] != rows[0], "an earlier page")
            rows = [row for row in self.page(title) if row not in rows] + rows
        return rows
