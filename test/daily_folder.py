"""A survey's folder, in which the daily_*.py scripts run daily.sh with the built program, $PROGRAM."""
import contextlib
import csv
import os
import pathlib
import shutil
import signal
import subprocess
import tempfile

TOP = pathlib.Path(__file__).resolve().parent.parent
NO_CODES = "code,name,east,north\n"

# Two sites. If they get their codes in the same run, B's comes first.
A, B = (9, 0), (0, 0)


def rows_in(path):
    with open(path, encoding="utf-8-sig", newline="") as register:
        return list(csv.DictReader(register))


def datums_in(path):
    return {row["code"]: (int(row["east"]), int(row["north"])) for row in rows_in(path)}


class Folder:
    def __init__(self, *sites):
        self.path = pathlib.Path(tempfile.mkdtemp(prefix="a survey ", dir=".")).resolve()
        self.register = self.path / "register.csv"
        self.sheet = self.path / "squares.csv"
        self.report = self.path / "report.txt"
        self.tools = self.path / "tools"
        self.environment = {**os.environ, "PATH": f"{self.tools}:{os.environ['PATH']}"}

        self.tools.mkdir()
        (self.path / "out").mkdir()
        (self.path / "out" / "designate").symlink_to(os.environ["PROGRAM"])
        shutil.copy(TOP / "daily.sh", self.path)
        shutil.copy(TOP / "example" / "project.json", self.path)
        self.register.write_text(NO_CODES)
        self.sheet.write_text("east,north,visibility,walls,Gallinazo,Wari,Chimú,Inca,plain\n", "utf-8")
        self.walk(*sites)

    def walk(self, *sites):
        with open(self.sheet, "a") as sheet:
            sheet.writelines(f"{east},{north},90,2,0,0,0,0,0\n" for east, north in sites)

    def copies(self):
        """From the oldest to the newest."""
        return sorted(self.path.glob("register-*.csv"))

    def restore(self):
        shutil.copy(self.copies()[-1], self.register)

    def state(self):
        files = [self.register, self.report, *self.copies()]
        return {file.name: (file.lstat().st_ino, file.read_bytes()) for file in files if file.exists()}

    def run(self):
        return subprocess.run(
            ["sh", "daily.sh"], cwd=self.path, env=self.environment, capture_output=True, encoding="utf-8"
        )

    def succeeds(self):
        """Runs the routine, and returns each code's datum."""
        result = self.run()
        assert (result.returncode, result.stderr) == (0, ""), result
        return datums_in(self.register)

    def refuses(self):
        """Runs the routine, which has to change nothing, and returns its reason."""
        before = self.state()
        result = self.run()
        assert result.returncode == 1, result
        assert self.state() == before
        return result.stderr

    @contextlib.contextmanager
    def held_run(self):
        """Starts a run that goes on only as it's told to, and kills it if it's left unfinished."""
        run = HeldRun(self)
        try:
            yield run
        finally:
            run.kill()


class HeldRun:
    """A run that waits before each command that it starts. Other runs in the folder don't wait."""

    TOOLS = "awk cat cmp cp date find mkdir mv rm rmdir sort tr".split()

    def __init__(self, folder):
        program = folder.path / "out" / "designate"
        wrapped = {folder.tools / name: shutil.which(name) for name in self.TOOLS}
        for wrapper, real in {**wrapped, program: os.environ["PROGRAM"]}.items():
            wrapper.unlink(missing_ok=True)
            wrapper.write_text(
                '#!/bin/sh\n'
                '[ -z "${ASK-}" ] || { echo "${0##*/}" > "$ASK"; read -r _ < "$ANSWER"; }\n'
                f'exec "{real}" "$@"\n'
            )
            wrapper.chmod(0o755)

        asked, ask = os.pipe()
        answer, answered = os.pipe()
        self.process = subprocess.Popen(
            ["sh", "daily.sh"],
            cwd=folder.path,
            env={**folder.environment, "ASK": f"/dev/fd/{ask}", "ANSWER": f"/dev/fd/{answer}"},
            pass_fds=[ask, answer],
            stderr=subprocess.DEVNULL,
            start_new_session=True,
        )
        os.close(ask)
        os.close(answer)
        self.asked, self.answered = open(asked), open(answered, "wb", buffering=0)

        # The name of the command that's waiting, which is blank once the run has ended.
        self.next = self.asked.readline()

    def step(self):
        self.answered.write(b"\n")
        self.next = self.asked.readline()

    def finish(self):
        """Returns the exit code."""
        while self.next:
            self.step()
        return self.process.wait()

    def kill(self):
        if self.process.returncode is None:
            os.killpg(self.process.pid, signal.SIGKILL)
            self.process.wait()
        self.asked.close()
        self.answered.close()
