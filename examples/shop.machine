bed 600 400        # width and height, in mm
dot 0.1            # mm across a dot, and between rows
speed 300          # mm/s
acceleration 3000  # mm/s²
delay 250          # µs from switching the beam until it responds
