# Rigging Pass the Parcel

A terminal puzzle about timing the music so that every child unwraps a layer.
