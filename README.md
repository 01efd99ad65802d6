# Style Rulings by Fingerprint

A broker that routes spelling rulings to editors through Bloom filters of their chapters, so that the manuscripts themselves are never uploaded.
