#!/usr/bin/env python3
"""Times a chain of keys beside variables of random types, which are never written."""
import random

from program import save, slots_of
from timed_chain import TOKEN, addresses, chain, check, writes_to


def random_variable(links, numbers, are_indexes):
    """Returns a type that takes a few million visits to search, and the structs that it uses."""
    indexes = numbers + (links if are_indexes else 0)
    layers = {"map<address, {}>": links + numbers, "map<u32, {}>": indexes, "map<u16, {}>": numbers,
              "map<u8, {}>": 0, "map<bool, {}>": 2, "[{}]": 100 + indexes, "[{}; 30]": 30, "S": 1}
    while True:
        text = random.choice(["[u8]", "map<u8, u8>", "map<u8, map<address, u8>>"])
        structs, visits = [], 0
        for layer in random.choices(list(layers), k=random.randint(2, 5)):
            visits = layers[layer] * (1 + visits)
            if layer == "S":
                structs.append(f"struct S{len(structs)} {{ paid: map<address, u8>, rest: {text} }}")
                text, visits = f"S{len(structs) - 1}", visits + links + numbers
            else:
                text = layer.format(text)
        if 2_000_000 < visits < 8_000_000:
            return text, structs


def check_random_variable():
    """No key fits a u8, the loans' fit a u16, and the users' may be small enough to be indexes."""
    loans, are_indexes = [str(n) for n in range(300, 500)], random.random() < 0.4
    users = [f"0x{70_000 + n:040x}" for n in range(300)] if are_indexes else addresses(300)
    text, structs = random_variable(len(users), len(loans), are_indexes)
    save("layout", [*structs, f"module P {{ {TOKEN}, loans: map<u256, u256>, other: {text} }}"])
    names = [f"P.loans[{n}]" for n in loans] + chain(users)
    check(writes_to(slots_of(names)), loans + users, times=10)


random.seed(1)
for _ in range(30):
    check_random_variable()
