"""The Python side of old_module.stet."""
import freeze_order


def freeze(bookings):
    return freeze_order.freeze(bookings)
