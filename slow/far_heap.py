# Writes a heap whose objects each have 30 random references, and so are much smaller than its graph.
#
#     python3 slow/far_heap.py OBJECTS near|halves|scattered listing|SEGMENTS > FILE
#
# `halves` puts every other object a trillion higher, and `scattered` puts each anywhere in 64 bits.
# Given a number of segments, it writes a dump of arrays.
import random
import struct
import sys

count, layout, form = int(sys.argv[1]), sys.argv[2], sys.argv[3]
place = {
    "near": lambda i: 16 * i,
    "halves": lambda i: 16 * i + i % 2 * 10**12,
    "scattered": lambda i: i * 0x9E3779B97F4A7C15 % 2**64,
}[layout]
spell = (lambda at: b"%#x" % at) if form == "listing" else (lambda at: at.to_bytes(8, "big"))
array_class, *addresses = [spell(place(i)) for i in range(1, count + 2)]
random.seed(1)
shuffled = random.sample(addresses, count)
write = sys.stdout.buffer.write


def record(tag, body):
    write(struct.pack(">BII", tag, 0, len(body)) + body)


def references():
    first = random.randrange(count - 30)
    return shuffled[first : first + 30]


def array(address):
    items = b"".join(references())
    return b"\x22" + address + struct.pack(">II", 0, 30) + array_class + items


if form == "listing":
    write(b"root " + addresses[0] + b"\n")
    for address in addresses:
        write(b" ".join([address, b"Node", *references()]) + b"\n")
else:
    write(b"JAVA PROFILE 1.0.2\0" + struct.pack(">IQ", 8, 0))
    record(0x01, struct.pack(">Q", 1) + b"Node")
    record(0x02, bytes(4) + array_class + struct.pack(">IQ", 0, 1))

    # Other cores only read the segments that come after an instance.
    instance = b"\x21" + spell(place(count + 2)) + bytes(4) + array_class + bytes(4)
    record(0x1C, b"\x20" + array_class + bytes(62) + instance + b"\xff" + addresses[0])
    size = -(-count // int(form))
    for first in range(0, count, size):
        record(0x1C, b"".join(map(array, addresses[first : first + size])))
    record(0x2C, b"")
