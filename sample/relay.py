"""A mail relay to practice with. It prints each message that it's given, and delivers none.

Usage: python3 sample/relay.py PORT
"""
import socketserver
import sys


class Session(socketserver.StreamRequestHandler):
    def handle(self):
        self.wfile.write(b"220 ready\r\n")
        for line in self.rfile:
            if line.strip() == b"QUIT":
                return
            if line.strip() == b"DATA":
                self.wfile.write(b"354 go on\r\n")
                self.print_message()
            self.wfile.write(b"250 ok\r\n")

    def print_message(self):
        for line in self.rfile:
            if line == b".\r\n":
                break
            print(line.decode().rstrip())
        print(flush=True)


socketserver.TCPServer.allow_reuse_address = True
with socketserver.TCPServer(("127.0.0.1", int(sys.argv[1])), Session) as relay:
    print("Listening. Press Ctrl-C to stop.", flush=True)
    try:
        relay.serve_forever()
    except KeyboardInterrupt:
        pass
