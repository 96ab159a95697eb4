import ../../share/keys { forked_key }
import ../../share/paths { steps_of }

expect write(steps_of("1b 3b? 4a")) == "bBa"
expect read(forked_key(), "bBa") == steps_of("1b 3b? 4a")
expect read(forked_key(), "abab") == steps_of("1a 2b")
expect read(forked_key(), "b!a") == steps_of("1b")
