"""Starts the built server for a script, and calls it as the page does."""
import contextlib, http.client, json, os, pathlib, re, subprocess, tempfile, time, zipfile

PORT = int(os.environ["PORT"])
PASSWORD = "a-password"


class Refused(Exception):
    pass


def refusal_of(call):
    try:
        call()
    except Refused as refusal:
        return str(refusal)
    raise AssertionError("the call wasn't refused")


class Client:
    def __init__(self):
        self.cookie = ""

    def call(self, export, **arguments):
        headers = {
            "content-type": "application/json",
            "origin": f"http://127.0.0.1:{PORT}",
            "cookie": self.cookie,
        }
        connection = http.client.HTTPConnection("127.0.0.1", PORT, timeout=60)
        with contextlib.closing(connection):
            connection.request("POST", f"/_calls/{export}", json.dumps(arguments), headers)
            reply = connection.getresponse()
            body = reply.read()
        if reply.status != 200:
            raise Refused(f"{export}: {reply.status} {body.decode()}")
        if cookies := reply.headers.get_all("set-cookie"):
            self.cookie = "; ".join(cookie.split(";")[0] for cookie in cookies)
        return json.loads(body or "null")

    def timed(self, export, tries=1, **arguments):
        """Returns the reply, and the fewest seconds that a try took. It prints those too."""
        times = []
        for _ in range(tries):
            start = time.monotonic()
            reply = self.call(export, **arguments)
            times.append(time.monotonic() - start)
        print(f"{export} {arguments!s:.32}: {min(times):.3f} s")
        return reply, min(times)

    def measure(self, observation):
        """Sends in a measurement and approves it, as a supervisor can."""
        sent_id = self.call("submissions/submit", observation=observation)
        self.call("review/approve", id=sent_id, seen={"observation": observation, "remark_count": 0})


def signed_in(email, password=PASSWORD):
    client = Client()
    client.call("account/sign_in", email=email, password=password)
    return client


class Server:
    def __init__(self, process, log):
        self.process, self.log = process, log

    def printed(self, pattern):
        """Waits until the server has printed a match, and returns the pattern's group."""
        for _ in range(300):
            if found := re.search(pattern, self.log.read_text()):
                return found[1]
            if self.process.poll() is not None:
                break
            time.sleep(0.1)
        raise AssertionError(f"the server didn't print {pattern}:\n{self.log.read_text()}")


@contextlib.contextmanager
def running_server(settings):
    """Runs it in an empty folder, with just these settings and a port."""
    with tempfile.TemporaryDirectory() as folder:
        log = pathlib.Path(folder, "log")
        with log.open("w") as output:
            process = subprocess.Popen(
                [os.environ["PROGRAM"]],
                cwd=folder,
                env={**settings, "PORT": str(PORT)},
                stdout=output,
                stderr=output,
            )
        try:
            server = Server(process, log)
            server.printed(r"ready (\d+)")
            yield server
        finally:
            process.kill()
            process.wait()


@contextlib.contextmanager
def new_book(settings={}):
    """Runs it with Ghana's usual lists. Gives its supervisor, and those lists."""
    with running_server({**settings, "ADMIN_EMAIL": "esi@example.com", "ADMIN_PASSWORD": PASSWORD}):
        esi = signed_in("esi@example.com")
        esi.call("lists/add_usual")
        yield esi, esi.call("lists/all")


@contextlib.contextmanager
def unpacked(zip_name):
    """Gives a copy of a data folder that's kept in test/."""
    with tempfile.TemporaryDirectory() as data:
        zipfile.ZipFile(pathlib.Path(__file__).with_name(zip_name)).extractall(data)
        yield data
