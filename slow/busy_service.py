# Writes a text listing of a busy service's heap, like BusyService.java's. At a SCALE of 100 it has
# about twelve million objects.
#
#     python3 slow/busy_service.py SCALE ordered|scattered|unsorted > FILE
#
# `scattered` moves every list node and record to a random place, and lists the objects by address.
# `unsorted` is the same heap, listed in the order that it was built.
import random
import sys

scale, layout = int(sys.argv[1]), sys.argv[2]
random.seed(1)
classes, references = [], []


def add(name, *targets):
    classes.append(name)
    references.append(list(targets))
    return len(classes) - 1


def string():
    return add("String", add("byte[]"))


def call():
    customer = [random.choice(customers)] if random.random() < 0.5 else []
    note = [add("byte[]")] if random.random() < 0.25 else []
    return add("Call", *customer, *note)


def linked_list(name, length, is_two_way=False):
    nodes = [add(name, call()) for _ in range(length * scale)]
    for node, following in zip(nodes, nodes[1:]):
        references[node].append(following)
        if is_two_way:
            references[following].append(node)
    return add("List", nodes[0], nodes[-1]) if is_two_way else nodes[0]


customers, buckets = [], {}
for _ in range(3_500 * scale):
    customers.append(add("Customer", string()))
    bucket = random.randrange(5_000 * scale)
    following = [buckets[bucket]] if bucket in buckets else []
    buckets[bucket] = add("HashMap$Node", add("Integer"), customers[-1], *following)
table = add("HashMap", add("HashMap$Node[]", *(buckets[bucket] for bucket in sorted(buckets))))

first_in_lists = len(classes)
lists = [linked_list("Entry", length) for length in (20_000, 6_000, 1_000)]
lists += [linked_list("Node", length, is_two_way=True) for length in (10_000, 3_000)]
linked_list("Entry", 2_000)  # Garbage.
end_of_lists = len(classes)

# The only way to these strings is through a narrow passage.
pipeline = add("String[]", *[string() for _ in range(2_000 * scale)])
for _ in range(1_000 * scale):
    pipeline = add("Stage", add("Handler", pipeline, add("long[]")))
service = add("Service", table, pipeline, *lists)

places = list(range(len(classes)))
if layout != "ordered":
    moved = places[first_in_lists:end_of_lists]
    random.shuffle(moved)
    places[first_in_lists:end_of_lists] = moved
addresses = [hex(0x7_0000_0000 + 24 * place) for place in places]

objects = range(len(classes))
print("root", addresses[service])
sys.stdout.writelines(
    " ".join([addresses[each], classes[each], *(addresses[to] for to in references[each])]) + "\n"
    for each in (objects if layout == "unsorted" else sorted(objects, key=places.__getitem__))
)
