#!/usr/bin/env python3
# Presses Ctrl-C at a real terminal without line editing. There it's a signal, which races with
# the line that's typed after it.
import os
import pty
import select
import signal

HEADINGS = "test,decision,lower,upper,unit,note\n"


def write(name, text):
    with open(name, "w") as file:
        file.write(text)


def saved():
    with open("decisions.csv") as file:
        return file.read()


class Console:
    def __init__(self):
        self.pid, self.terminal = pty.fork()
        if self.pid == 0:
            signal.signal(signal.SIGINT, signal.SIG_DFL)
            os.environ["TERM"] = "dumb"
            files = ["decisions.csv", "specs.csv", "gauge.csv", "lot.csv"]
            os.execv(os.environ["PROGRAM"], ["guardband", "--decisions", *files])
        self.unseen = b""

    # Types the keys, and waits for each text to be printed in turn.
    def press(self, keys, *texts):
        os.write(self.terminal, keys.encode())
        for text in texts:
            while text.encode() not in self.unseen:
                is_ready = select.select([self.terminal], [], [], 20)[0]
                assert is_ready, f"expected {text!r} after {keys!r}, but got {self.unseen!r}"
                self.unseen += os.read(self.terminal, 4096)
            self.unseen = self.unseen.partition(text.encode())[2]

    def exit_code(self):
        return os.waitstatus_to_exitcode(os.waitpid(self.pid, 0)[1])


write("specs.csv", "test,min,max\nIDD,,10\nVREF,0,10\n")
write("gauge.csv", "test,repeatability\nIDD,1\nVREF,1\n")
write("lot.csv", "IDD,VREF\n5,5\n")

undecided = HEADINGS + "IDD,undecided,,10,,\nVREF,undecided,0,10,,\n"
question = "[y/N] \r\n"
console = Console()
console.press("", "IDD> \r\n")
for _ in range(100):
    console.press("accept\n", question)
    console.press("y\x03", "\nNot accepted.", "IDD> \r\n")
    console.press("accept\n", question)
    console.press("\x03y\n", "Not accepted.", 'There\'s no command "y".', "IDD> \r\n")
    console.press("accept\n", question)
    console.press("\x03show VREF\nshow IDD\n", "Not accepted.", "VREF: rank", "IDD> \r\n")
    assert saved() == undecided

    # One that's pressed at the command prompt doesn't drop the next question.
    console.press("nonsense\x03accept\n", question)
    console.press("y\n", "Accepted IDD", "VREF> \r\n")
    console.press("reopen IDD\n", "IDD> \r\n")

console.press("done\n", "Total yield change")
assert console.exit_code() == 0

outdated = HEADINGS + "IDD,accepted,,9.5,,\n"
write("decisions.csv", outdated)
for keys in ["\x03", "\x03y\n"] * 10:
    console = Console()
    console.press("", "Drop 1 saved decision? " + question)
    console.press(keys, "no decision was dropped")
    assert console.exit_code() == 2 and saved() == outdated
