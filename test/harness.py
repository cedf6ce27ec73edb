"""What the scripts in test/ and slow/ share: a staff file, the built server and a phone.

It has no #! line, so the test runner doesn't take it for a script.
"""
import asyncio
import collections
import subprocess


def check(actual, expected):
    assert actual == expected, f"expected {expected!r:.300}, got {actual!r:.300}"


def token(name):
    return f"the-secret-token-of-{name}"


def staff_file(names):
    """Anyone whose name begins with "cora" is a coordinator."""
    return "".join(f"{name} {int(name.startswith('cora'))} {token(name)}\n" for name in names)


def write_staff(names, path="staff"):
    with open(path, "w") as file:
        file.write(staff_file(names))


class Server(subprocess.Popen):
    """Starts the program on the file "staff" in its folder. Leaving its `with` kills it."""

    def __init__(self, program, port, *options, **popen_options):
        arguments = [program, "--listen", f"127.0.0.1:{port}", "--staff", "staff", *options]
        super().__init__(arguments, stdout=subprocess.PIPE, **popen_options)

    def __exit__(self, *failure):
        self.kill()
        super().__exit__(*failure)

    def wait_until_listening(self):
        """Returns the port."""
        line = self.stdout.readline()
        assert line.startswith(b"listening"), f"the server ended with {self.wait(10)}"
        return int(line.split(b":")[-1])


class Phone:
    """One connection. It only reads while something is waiting for a line."""

    def __init__(self, reader, writer, patience):
        self.reader, self.writer, self.patience = reader, writer, patience
        self.notices, self.replies = collections.deque(), collections.deque()
        self.reading = asyncio.Lock()

    @classmethod
    async def connect(cls, port, patience=10, buffer_size=1 << 16):
        """`patience` is how many seconds it waits for a line."""
        return cls(*await asyncio.open_connection("127.0.0.1", port, limit=buffer_size), patience)

    @classmethod
    async def dial_in(cls, port, name, **options):
        phone = await cls.connect(port, **options)
        check(await phone.hello(name), f"OK {name}")
        return phone

    async def hello(self, name):
        return await self.ask(f"HELLO {token(name)}")

    async def next_of(self, lines):
        """One task may wait for a reply while another waits for a notice, so they take turns."""
        while not lines:
            async with self.reading:
                if not lines:
                    line = (await self.reader.readline()).decode()
                    assert line, "the server closed the connection"
                    (self.notices if line.startswith("* ") else self.replies).append(line.rstrip("\n"))
        return lines.popleft()

    async def reply(self):
        """Returns the next line that isn't a notice."""
        return await asyncio.wait_for(self.next_of(self.replies), self.patience)

    async def notice(self, patience=None):
        """Returns the next notice, or None if there's none in that time."""
        try:
            return await asyncio.wait_for(self.next_of(self.notices), patience or self.patience)
        except asyncio.TimeoutError:
            return None

    async def hear(self, kind):
        """Returns what follows the next notice of this kind, and skips any others."""
        while line := await self.notice():
            if line.startswith(f"* {kind} "):
                return line[len(kind) + 3:]
        raise AssertionError(f"no {kind} came")

    def write(self, request):
        self.writer.write(f"{request}\n".encode())

    async def ask(self, request):
        """Returns the reply, and keeps any notices before it for later."""
        self.write(request)
        return await self.reply()

    async def send(self, request):
        """Returns the reply, and skips any notices before it."""
        reply = await self.ask(request)
        self.notices.clear()
        return reply

    async def listing(self, request):
        reply = await self.ask(request)
        assert reply.startswith("OK "), reply
        return [await self.reply() for _ in range(int(reply[3:]))]
