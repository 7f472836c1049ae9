"""A pretend cutting table, for trying the spooler.

usage: python3 table.py NAME PORT [SECONDS_PER_CUT]

It prints a line for each cut that it starts. It hangs up in the middle of cutting any job whose
name begins with "jam".
"""
import socket
import sys
import time
import zlib


def take_job(connection, name, seconds_per_cut):
    stream = connection.makefile("rb")

    def say(line):
        connection.sendall(f"{line}\n".encode())

    def hear(*expected):
        words = stream.readline().decode().split()
        if tuple(words[: len(expected)]) != expected:
            raise ConnectionError(f"expected {' '.join(expected)}")
        return words[len(expected) :]

    say(f"TABLE {name}")
    job, chunk_count, checksum = hear("JOB")
    say(f"ACCEPT {job}")

    size = crc = 0
    for number in range(1, int(chunk_count) + 1):
        [chunk_size] = hear("CHUNK", str(number))
        chunk = stream.read(int(chunk_size))
        size, crc = size + len(chunk), zlib.crc32(chunk, crc)
        say(f"ACK {number}")

    hear("END", job)
    if f"{crc:08x}" != checksum:
        return say("REFUSE wrong checksum")
    say(f"READY {job}")

    hear("START", job)
    print(f"{name} cuts {job} ({size} bytes)", flush=True)
    time.sleep(seconds_per_cut)
    if not job.startswith("jam"):
        say(f"DONE {job}")


def main(name, port, seconds_per_cut="1"):
    listener = socket.create_server(("127.0.0.1", int(port)))
    while True:
        with listener.accept()[0] as connection:
            try:
                take_job(connection, name, float(seconds_per_cut))
            except ConnectionError as error:
                print(f"{name} dropped a job: {error}", file=sys.stderr)


if __name__ == "__main__":
    main(*sys.argv[1:])
