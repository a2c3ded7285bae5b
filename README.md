# Cloth that tears
A library for C engines that simulates flags, capes and curtains, and rips them where they're
overstretched.
