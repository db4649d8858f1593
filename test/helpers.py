"""What the Python scripts share. A command is a line of bash, in which `nightlight` runs the built
program, $PROGRAM."""
import os
import subprocess


def write(name, data, mode="wb"):
    with open(name, mode) as file:
        file.write(data)


def start(command, cores=None, seconds=120):
    """The program is stopped after `seconds`, and its exit code is then 124."""
    script = f'nightlight() {{ timeout {seconds} "$PROGRAM" "$@"; }}; {command}'
    environment = {**os.environ, "STET_CORES": str(cores)} if cores else None
    pipes = {stream: subprocess.PIPE for stream in ["stdin", "stdout", "stderr"]}
    bash = ["bash", "-o", "pipefail", "-c", script]
    return subprocess.Popen(bash, env=environment, bufsize=0, **pipes)


def finish(process, input=b""):
    """Returns the exit code, output and message."""
    output, message = process.communicate(input)
    return process.returncode, output, message.decode()


def attempt(command, input=b"", **options):
    """Returns the exit code, output and message."""
    return finish(start(command, **options), input)


def run(command, input=b"", **options):
    """Returns the output of a command that has to succeed with no message."""
    code, output, message = attempt(command, input, **options)
    assert (code, message) == (0, ""), (command, code, message)
    return output


def interrupted(command, change, **options):
    """Like `attempt`, but calls `change` once the first output has come, and before reading on."""
    process = start(command, **options)
    first = process.stdout.read(1)
    change()
    code, rest, message = finish(process)
    return code, first + rest, message
