"""Builds README.md's example, alone and with its later offer, and expects the output that's shown."""

import pathlib
import re
import subprocess
import tempfile


def blocks(language):
    return re.findall(f"^```{language}\n(.*?)^```$", pathlib.Path("README.md").read_text(), re.M | re.S)


def output_of(source):
    [build] = [line for line in blocks("sh")[0].splitlines() if line.startswith("c++ ")]
    with tempfile.TemporaryDirectory() as folder:
        pathlib.Path(folder, "call.cpp").write_text(source)
        paths = {"call.cpp": f"{folder}/call.cpp", "dist/call": f"{folder}/call"}
        subprocess.run([paths.get(word, word) for word in build.split()], check=True)
        return subprocess.run([paths["dist/call"]], check=True, capture_output=True, text=True).stdout


program, later_offer, _ = blocks("cpp")
printed, printed_later = blocks("text")
assert output_of(program) == printed
assert output_of(program.removesuffix("}\n") + later_offer + "}\n") == printed + printed_later
