"""Runs the built letterer on half a million words. Python's Unicode data says what's right."""
import random
import subprocess
import sys
import unicodedata

letterer, list_path, endings_path = sys.argv[1:]

# The keys of the standard keyboard, by each letter's name in Unicode.
KEYS = dict(pair.split("=") for pair in """
    KIYEOK=r SSANGKIYEOK=R NIEUN=s TIKEUT=e SSANGTIKEUT=E RIEUL=f MIEUM=a PIEUP=q SSANGPIEUP=Q SIOS=t
    SSANGSIOS=T IEUNG=d CIEUC=w SSANGCIEUC=W CHIEUCH=c KHIEUKH=z THIEUTH=x PHIEUPH=v HIEUH=g
    A=k AE=o YA=i YAE=O EO=j E=p YEO=u YE=P O=h WA=hk WAE=ho OE=hl YO=y U=n WEO=nj WE=np WI=nl YU=b
    EU=m YI=ml I=l""".split())


def keys_of(syllable):
    names = [unicodedata.name(part).split()[-1] for part in unicodedata.normalize("NFD", syllable)]
    return "".join(KEYS[letter] for name in names for letter in name.split("-"))


def expect_output(keystrokes, expected, *more_files, options=()):
    command = [letterer, *options, list_path, *more_files]
    run = subprocess.run(command, input=keystrokes.encode(), stdout=subprocess.PIPE, check=True)
    if run.stdout.decode() != expected:
        sys.exit(f"wrong output for the input that starts with {keystrokes[:40]!r}")


syllable_keys = {chr(code): keys_of(chr(code)) for code in range(0xAC00, 0xD7A4)}
syllables = list(syllable_keys)
rng = random.Random(1)
words = syllables + ["".join(rng.choices(syllables, k=rng.randint(2, 5))) for _ in range(500_000)]
words.append("".join(syllables * 10))
typed = ["".join(syllable_keys[syllable] for syllable in word) for word in words]

with open(list_path, "w", encoding="utf-8") as file:
    file.write("\n".join(words))

# In Korean mode, every word comes out right and needs no repair.
expect_output("\n".join(typed) + "\n", "\n".join(words) + "\n")

# With double presses and a settle after each syllable, so does every word with no tense key. A million
# presses of one consonant stay as they were typed.
as_pairs = str.maketrans({key: key.lower() * 2 for key in "REQTW"})
doubled = ["|".join(syllable_keys[syllable] for syllable in word).translate(as_pairs) for word in words]
expect_output("\n".join(doubled + ["e" * 1_000_000]), "\n".join(words + ["ㄷ" * 1_000_000]) + "\n", options=["--double"])

word_of = dict(zip(typed, words))
shifted_alike = str.maketrans("YUIASDFGHJKLZXCVBNM", "yuiasdfghjklzxcvbnm")


def offers(keys, gap=""):
    readings = [keys, keys[0].lower() + keys[1:]]
    if 2 * sum(map(str.isupper, keys)) >= len(keys):
        readings.insert(1, keys.swapcase())
    repairs = dict.fromkeys(word_of.get(reading.translate(shifted_alike)) for reading in readings)
    return "".join(f"  {gap.join(keys)} -> {word}?\n" for word in repairs if word)


# In Latin mode, with Caps Lock off or on, every word is left as it is, and each reading is repaired.
for latin in typed, [keys.swapcase() for keys in typed]:
    line = " ".join(latin) + "\n"
    expect_output("\t" + line, line + "".join(map(offers, latin)))

# Joined by closing quotes, they're one word with half a million parts, and each part is repaired.
line = "’".join(typed) + "\n"
expect_output("\t" + line, line + "".join(map(offers, typed)))

# With a word joiner between every two characters, each word still has the same repairs.
line = "\u2060".join(" ".join(typed)) + "\n"
expect_output("\t" + line, line + "".join(offers(keys, "\u2060") for keys in typed))

# The rest has 200 endings. Each starts with 뿅뿅, so no other listed word is a stem of these words.
endings = ["뿅뿅" + syllable for syllable in syllables[::28] if syllable_keys[syllable].islower()][:200]
assert len(endings) == 200 and not any("뿅뿅" in word for word in words)
with open(endings_path, "w", encoding="utf-8") as file:
    file.write("\n".join(endings + ["ㅋ", "ㅠ"]))

# A word with three endings and a tail is spared in Korean mode, and repaired in Latin mode. These
# have just one reading.
stems = [word for word, keys in zip(words, typed) if keys.islower()]
bodies = [stem + "".join(rng.choices(endings, k=3)) for stem in stems]
built = [(body + "ㅠㅠ", "".join(syllable_keys[syllable] for syllable in body) + "bb") for body in bodies]

# So is one whose tail has a million letters, though the list has a very long word too.
built.append(("가" + endings[0] + "ㅠ" * 1_000_000, "rkQydQydrk" + "b" * 1_000_000))
line = " ".join(keys for _, keys in built) + "\n"
expect_output(line, " ".join(word for word, _ in built) + "\n", endings_path)
expect_output("\t" + line, line + "".join(f"  {keys} -> {word}?\n" for word, keys in built), endings_path)
